5 nodes, allowing for 1 liar: 1 round to agree within 7/10 in every share.
A mix is (reservoirs, groundwater, desalination), and ~ marks a rounded number.

Proposals
  node 1          (60%, 30%, 10%)
  node 2          (20%, 60%, 20%)
  node 3          (30%, 20%, 50%)
  node 4          (50%, 10%, 40%)
  node 5          (0%, 0%, 100%)  liar: stubborn
  honest polygon  (20%, 60%, 20%) (30%, 20%, 50%) (50%, 10%, 40%) (60%, 30%, 10%)

Final mixes
  node 1          (37%, 21%, 42%) = (37/100, 21/100, 21/50)
  node 2          (37%, 21%, 42%) = (37/100, 21/100, 21/50)
  node 3          (37%, 21%, 42%) = (37/100, 21/100, 21/50)
  node 4          (37%, 21%, 42%) = (37/100, 21/100, 21/50)
  differ by       0% = 0
  honest polygon  holds them all
  network         300 messages in 40 simulated ms

Plan in steps of 1/20
  from 1          (60%, 30%, 10%)
  from 2          (20%, 60%, 20%)
  from 3          (30%, 20%, 50%)
  from 4          (50%, 10%, 40%)
  from 5          (0%, 0%, 100%)
  backed area     (30%, 20%, 50%) (35%, 17.5%, 47.5%) (~43.08%, ~21.54%, ~35.38%) (~41.67%, ~23.89%, ~34.44%)
  current         (35%, 15%, 50%)  not backed
  adopt           (35%, 20%, 45%) = (7/20, 1/5, 9/20)
  change          (0%, +5%, -5%)
  off the aim by  5%
  blend           17/30 of node 1 + 1/20 of node 2 + 23/60 of node 5
  blend           1/10 of node 1 + 4/5 of node 3 + 1/10 of node 4
  blend           1/14 of node 2 + 9/14 of node 3 + 2/7 of node 4
