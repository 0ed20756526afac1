9 nodes, allowing for 2 liars: 13 rounds to agree within 1/100 in every share.
A mix is (reservoirs, groundwater, desalination), and ~ marks a rounded number.

Proposals
  node 1          (50%, 30%, 20%)
  node 2          (30%, 50%, 20%)
  node 3          (100%, 0%, 0%)  liar: silent
  node 4          (40%, 20%, 40%)
  node 5          (62%, 28%, 10%)
  node 6          (0%, 100%, 0%)  liar: stubborn
  node 7          (35%, 35%, 30%)
  node 8          (55%, 10%, 35%)
  node 9          (44%, 44%, 12%)
  honest polygon  (30%, 50%, 20%) (40%, 20%, 40%) (55%, 10%, 35%) (62%, 28%, 10%) (44%, 44%, 12%)

Final mixes
  node 1          (43%, 36%, 21%) = (43/100, 9/25, 21/100)
  node 2          (43%, 36%, 21%) = (43/100, 9/25, 21/100)
  node 4          (43%, 36%, 21%) = (43/100, 9/25, 21/100)
  node 5          (43%, 36%, 21%) = (43/100, 9/25, 21/100)
  node 7          (43%, 36%, 21%) = (43/100, 9/25, 21/100)
  node 8          (43%, 36%, 21%) = (43/100, 9/25, 21/100)
  node 9          (43%, 36%, 21%) = (43/100, 9/25, 21/100)
  differ by       0% = 0
  honest polygon  holds them all
  network         16,848 messages in 15,975 simulated ms

Plan in steps of 1/50
  from 1          (50%, 30%, 20%)
  from 2          (30%, 50%, 20%)
  from 4          (40%, 20%, 40%)
  from 5          (62%, 28%, 10%)
  from 6          (0%, 100%, 0%)
  from 7          (35%, 35%, 30%)
  from 8          (55%, 10%, 35%)
  from 9          (44%, 44%, 12%)
  missing         3
  backed area     (30%, 50%, 20%) (35%, 35%, 30%) (~45.42%, ~21.97%, ~32.61%) (~51.46%, ~24.17%, ~24.38%) (50%, 30%, 20%) (44%, 44%, 12%)
  adopt           (44%, 36%, 20%) = (11/25, 9/25, 1/5)
  off the aim by  1%
  blend           7/10 of node 1 + 3/10 of node 2
  blend           4/5 of node 1 + 1/10 of node 4 + 1/10 of node 6
  blend           16/37 of node 2 + 7/37 of node 4 + 14/37 of node 5
