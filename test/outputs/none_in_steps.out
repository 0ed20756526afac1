5 nodes, allowing for 1 liar: 1 round to agree within 7/10 in every share.
A mix is (reservoirs, groundwater, desalination), and ~ marks a rounded number.

Proposals
  node 1          (60%, 30%, 10%)
  node 2          (20%, 60%, 20%)
  node 3          (30%, 20%, 50%)
  node 4          (50%, 10%, 40%)
  node 5          (0%, 0%, 100%)  liar: stubborn
  honest polygon  (20%, 60%, 20%) (30%, 20%, 50%) (50%, 10%, 40%) (60%, 30%, 10%)

Final mixes
  node 1          (37%, 21%, 42%) = (37/100, 21/100, 21/50)
  node 2          (37%, 21%, 42%) = (37/100, 21/100, 21/50)
  node 3          (37%, 21%, 42%) = (37/100, 21/100, 21/50)
  node 4          (37%, 21%, 42%) = (37/100, 21/100, 21/50)
  differ by       0% = 0
  honest polygon  holds them all
  network         300 messages in 40 simulated ms

Plan in steps of 1/4
  from 1          (60%, 30%, 10%)
  from 2          (20%, 60%, 20%)
  from 3          (30%, 20%, 50%)
  from 4          (50%, 10%, 40%)
  from 5          (0%, 0%, 100%)
  backed area     (30%, 20%, 50%) (35%, 17.5%, 47.5%) (~43.08%, ~21.54%, ~35.38%) (~41.67%, ~23.89%, ~34.44%)
  adopt           (~34.29%, ~21.43%, ~44.29%) = (12/35, 3/14, 31/70)  not in steps
  off the aim by  ~4.29%
  blend           1/7 of node 1 + 6/7 of node 3
  blend           19/35 of node 1 + 3/35 of node 2 + 13/35 of node 5
  blend           5/49 of node 2 + 31/49 of node 3 + 13/49 of node 4
