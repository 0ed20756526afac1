5 nodes, allowing for 1 liar: 13 rounds to agree within 1/100 in every share.
A mix is (reservoirs, groundwater, desalination), and ~ marks a rounded number.

Proposals
  node 1          (60%, 30%, 10%)
  node 2          (20%, 60%, 20%)
  node 3          (30%, 20%, 50%)
  node 4          (50%, 10%, 40%)
  node 5          (0%, 0%, 100%)  liar: stubborn
  honest polygon  (20%, 60%, 20%) (30%, 20%, 50%) (50%, 10%, 40%) (60%, 30%, 10%)

Final mixes
  node 1          (~43.08%, ~21.54%, ~35.39%) = (176437/409600, 88221/409600, 72471/204800)
  node 2          (~43.08%, ~21.54%, ~35.38%) = (28/65, 14/65, 23/65)
  node 3          (~43.08%, ~21.54%, ~35.39%) = (176437/409600, 88221/409600, 72471/204800)
  node 4          (~43.08%, ~21.54%, ~35.38%) = (28/65, 14/65, 23/65)
  differ by       ~0% = 43/2662400
  honest polygon  holds them all
  network         3,900 messages in 3,928 simulated ms

Plan in steps of 1/100
  from 1          (60%, 30%, 10%)
  from 2          (20%, 60%, 20%)
  from 3          (30%, 20%, 50%)
  from 4          (50%, 10%, 40%)
  from 5          (0%, 0%, 100%)
  backed area     (30%, 20%, 50%) (35%, 17.5%, 47.5%) (~43.08%, ~21.54%, ~35.38%) (~41.67%, ~23.89%, ~34.44%)
  current         (~42%, 20.5%, ~37.5%)  not backed
  adopt           (42%, 22%, 36%) = (21/50, 11/50, 9/25)
  change          (~-0%, +1.5%, ~-1.5%)
  off the aim by  ~1.07%
  blend           52/75 of node 1 + 1/50 of node 2 + 43/150 of node 5
  blend           8/25 of node 1 + 14/25 of node 3 + 3/25 of node 4
  blend           8/35 of node 2 + 2/35 of node 3 + 5/7 of node 4
