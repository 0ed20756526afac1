5 nodes, allowing for 1 liar: 13 rounds to agree within 1/100 in every share.
A mix is (reservoirs, groundwater, desalination), and ~ marks a rounded number.

Proposals
  node 1          (55%, 30%, 15%)
  node 2          (0%, 0%, 100%)  liar: silent
  node 3          (40%, 45%, 15%)
  node 4          (45%, 25%, 30%)
  node 5          (35%, 35%, 30%)
  honest polygon  (35%, 35%, 30%) (45%, 25%, 30%) (55%, 30%, 15%) (40%, 45%, 15%)

Final mixes
  node 1          (43%, 33%, 24%) = (43/100, 33/100, 6/25)
  node 3          (43%, 33%, 24%) = (43/100, 33/100, 6/25)
  node 4          (43%, 33%, 24%) = (43/100, 33/100, 6/25)
  node 5          (43%, 33%, 24%) = (43/100, 33/100, 6/25)
  differ by       0% = 0
  honest polygon  holds them all
  network         2,600 messages in 16,018 simulated ms

Plan in steps of 1/20
  from 1          (55%, 30%, 15%)
  from 3          (40%, 45%, 15%)
  from 4          (45%, 25%, 30%)
  from 5          (35%, 35%, 30%)
  missing         2
  backed area     (35%, 35%, 30%) (45%, 25%, 30%) (55%, 30%, 15%) (40%, 45%, 15%)
  current         (43%, 33%, 24%)
  adopt           (43%, 33%, 24%) = (43/100, 33/100, 6/25)  not in steps
  change          none
  off the aim by  0%
  blend           2/5 of node 1 + 3/5 of node 5
