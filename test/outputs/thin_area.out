6 nodes, allowing for 1 liar: 13 rounds to agree within 1/100 in every share.
A mix is (reservoirs, groundwater, desalination), and ~ marks a rounded number.

Proposals
  node 1          (90%, 5%, 5%)
  node 2          (90%, 5%, 5%)
  node 3          (90%, 5%, 5%)
  node 4          (11%, 47%, 42%)
  node 5          (11%, 47%, 42%)
  node 6          (11%, 47%, 42%)
  honest polygon  (11%, 47%, 42%) (90%, 5%, 5%)

Final mixes
  node 1          (50.5%, 26%, 23.5%) = (101/200, 13/50, 47/200)
  node 2          (50.5%, 26%, 23.5%) = (101/200, 13/50, 47/200)
  node 3          (50.5%, 26%, 23.5%) = (101/200, 13/50, 47/200)
  node 4          (50.5%, 26%, 23.5%) = (101/200, 13/50, 47/200)
  node 5          (50.5%, 26%, 23.5%) = (101/200, 13/50, 47/200)
  node 6          (50.5%, 26%, 23.5%) = (101/200, 13/50, 47/200)
  differ by       0% = 0
  honest polygon  holds them all
  network         6,552 messages in 3,928 simulated ms

Plan in steps of 1/100
  from 1,2,3      (90%, 5%, 5%)
  from 4,5,6      (11%, 47%, 42%)
  backed area     (11%, 47%, 42%) (90%, 5%, 5%)
  adopt           (50.5%, 26%, 23.5%) = (101/200, 13/50, 47/200)  not in steps
  off the aim by  0%
  blend           1/2 of node 1 + 1/2 of node 4
  blend           1/2 of node 1 + 1/2 of node 5
  blend           1/2 of node 2 + 1/2 of node 4
