5 nodes, allowing for 1 liar: 13 rounds to agree within 1/100 in every share.
A mix is (reservoirs, groundwater, desalination), and ~ marks a rounded number.

Proposals
  node 1          (11/20, 3/10, 3/20)
  node 2          (0, 0, 1)  liar: silent
  node 3          (2/5, 9/20, 3/20)
  node 4          (9/20, 1/4, 3/10)
  node 5          (7/20, 7/20, 3/10)
  honest polygon  (7/20, 7/20, 3/10) (9/20, 1/4, 3/10) (11/20, 3/10, 3/20) (2/5, 9/20, 3/20)

Final mixes
  node 1          (43%, 33%, 24%) = (43/100, 33/100, 6/25)
  node 3          (43%, 33%, 24%) = (43/100, 33/100, 6/25)
  node 4          (43%, 33%, 24%) = (43/100, 33/100, 6/25)
  node 5          (43%, 33%, 24%) = (43/100, 33/100, 6/25)
  differ by       0% = 0
  honest polygon  holds them all
  network         2,600 messages in 16,018 simulated ms

Plan in steps of 1/20
  from 1          (11/20, 3/10, 3/20)
  from 3          (2/5, 9/20, 3/20)
  from 4          (9/20, 1/4, 3/10)
  from 5          (7/20, 7/20, 3/10)
  missing         2
  backed area     (7/20, 7/20, 3/10) (9/20, 1/4, 3/10) (11/20, 3/10, 3/20) (2/5, 9/20, 3/20)
  current         (1/2, 3/10, 1/5)
  adopt           (50%, 30%, 20%) = (1/2, 3/10, 1/5)
  change          none
  off the aim by  7/100
  blend           5/9 of node 1 + 1/9 of node 3 + 1/3 of node 4
