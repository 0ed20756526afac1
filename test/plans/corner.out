5 nodes, allowing for 1 liar: 1 round to agree within 7/10 in every share.
A mix is (reservoirs, groundwater, desalination), and ~ marks a rounded number.

Proposals
  node 1          (60%, 30%, 10%)
  node 2          (20%, 60%, 20%)
  node 3          (30%, 20%, 50%)
  node 4          (50%, 10%, 40%)
  node 5          (0%, 0%, 100%)  liar: stubborn
  honest polygon  (20%, 60%, 20%) (30%, 20%, 50%) (50%, 10%, 40%) (60%, 30%, 10%)

Final mixes
  node 1          (37%, 21%, 42%) = (37/100, 21/100, 21/50)
  node 2          (37%, 21%, 42%) = (37/100, 21/100, 21/50)
  node 3          (37%, 21%, 42%) = (37/100, 21/100, 21/50)
  node 4          (37%, 21%, 42%) = (37/100, 21/100, 21/50)
  differ by       0% = 0
  honest polygon  holds them all
  network         300 messages in 40 simulated ms

Plan in steps of 1/4
  from 1          (60%, 30%, 10%)
  from 2          (20%, 60%, 20%)
  from 3          (30%, 20%, 50%)
  from 4          (50%, 10%, 40%)
  from 5          (0%, 0%, 100%)
  backed area     (30%, 20%, 50%) (35%, 17.5%, 47.5%) (~43.08%, ~21.54%, ~35.38%) (~41.67%, ~23.89%, ~34.44%)
  adopt           (35%, 17.5%, 47.5%) = (7/20, 7/40, 19/40)  not in steps
  off the aim by  7.5%
  blend           7/12 of node 1 + 5/12 of node 5
  blend           3/4 of node 3 + 1/4 of node 4
