7 nodes, allowing for 1 liar: 13 rounds to agree within 1/100 in every share.
A mix is (reservoirs, groundwater, desalination), and ~ marks a rounded number.

Proposals
  node 1          (50%, 30%, 20%)
  node 2          (45%, 40%, 15%)
  node 3          (50%, 30%, 20%)
  node 4          (60%, 25%, 15%)
  node 5          (35%, 35%, 30%)
  node 6          (40%, 25%, 35%)
  node 7          (55%, 15%, 30%)
  honest polygon  (35%, 35%, 30%) (40%, 25%, 35%) (55%, 15%, 30%) (60%, 25%, 15%) (45%, 40%, 15%)

Final mixes
  node 1          (46%, 29%, 25%) = (23/50, 29/100, 1/4)
  node 2          (46%, 29%, 25%) = (23/50, 29/100, 1/4)
  node 3          (46%, 29%, 25%) = (23/50, 29/100, 1/4)
  node 4          (46%, 29%, 25%) = (23/50, 29/100, 1/4)
  node 5          (46%, 29%, 25%) = (23/50, 29/100, 1/4)
  node 6          (46%, 29%, 25%) = (23/50, 29/100, 1/4)
  node 7          (46%, 29%, 25%) = (23/50, 29/100, 1/4)
  differ by       0% = 0
  honest polygon  holds them all
  network         10,192 messages in 9,454 simulated ms

Plan in steps of 1/20
  from 1,3        (50%, 30%, 20%)
  from 2          (45%, 40%, 15%)
  from 4          (60%, 25%, 15%)
  from 5          (35%, 35%, 30%)
  from 6          (40%, 25%, 35%)
  from 7          (55%, 15%, 30%)
  backed area     (41.25%, 28.75%, 30%) (45%, 25%, 30%) (~51.67%, 25%, ~23.33%) (50%, 30%, 20%) (42.5%, 32.5%, 25%)
  adopt           (45%, 30%, 25%) = (9/20, 3/10, 1/4)
  off the aim by  1%
  blend           2/5 of node 1 + 1/5 of node 2 + 2/5 of node 6
  blend           3/5 of node 1 + 1/5 of node 5 + 1/5 of node 6
  blend           1/2 of node 1 + 3/8 of node 5 + 1/8 of node 7
  blend           1/5 of node 2 + 2/5 of node 3 + 2/5 of node 6
