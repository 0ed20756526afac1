5 nodes, allowing for 1 liar: 1 round to agree within 7/10 in every share.
A mix is (reservoirs, groundwater, desalination), and ~ marks a rounded number.

Proposals
  node 1          (3/5, 3/10, 1/10)
  node 2          (1/5, 3/5, 1/5)
  node 3          (3/10, 1/5, 1/2)
  node 4          (1/2, 1/10, 2/5)
  node 5          (0, 0, 1)  liar: stubborn
  honest polygon  (1/5, 3/5, 1/5) (3/10, 1/5, 1/2) (1/2, 1/10, 2/5) (3/5, 3/10, 1/10)

Final mixes
  node 1          (37%, 21%, 42%) = (37/100, 21/100, 21/50)
  node 2          (37%, 21%, 42%) = (37/100, 21/100, 21/50)
  node 3          (37%, 21%, 42%) = (37/100, 21/100, 21/50)
  node 4          (37%, 21%, 42%) = (37/100, 21/100, 21/50)
  differ by       0% = 0
  honest polygon  holds them all
  network         300 messages in 40 simulated ms

Plan in steps of 1/20
  from 1          (3/5, 3/10, 1/10)
  from 2          (1/5, 3/5, 1/5)
  from 3          (3/10, 1/5, 1/2)
  from 4          (1/2, 1/10, 2/5)
  from 5          (0, 0, 1)
  backed area     (3/10, 1/5, 1/2) (7/20, 7/40, 19/40) (28/65, 14/65, 23/65) (5/12, 43/180, 31/90)
  current         (0, 1/5, 4/5)  not backed
  adopt           (35%, 20%, 45%) = (7/20, 1/5, 9/20)
  change          (+7/20, 0, -7/20)
  off the aim by  1/20
  blend           17/30 of node 1 + 1/20 of node 2 + 23/60 of node 5
  blend           1/10 of node 1 + 4/5 of node 3 + 1/10 of node 4
  blend           1/14 of node 2 + 9/14 of node 3 + 2/7 of node 4
