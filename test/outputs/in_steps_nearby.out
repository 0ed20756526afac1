5 nodes, allowing for 1 liar: 1 round to agree within 7/10 in every share.
A mix is (reservoirs, groundwater, desalination), and ~ marks a rounded number.

Proposals
  node 1          (70%, 20%, 10%)
  node 2          (70%, 20%, 10%)
  node 3          (45%, 30%, 25%)
  node 4          (55%, 25%, 20%)
  node 5          (50%, 30%, 20%)
  honest polygon  (45%, 30%, 25%) (55%, 25%, 20%) (70%, 20%, 10%) (50%, 30%, 20%)

Final mixes
  node 1          (~61.67%, ~23.33%, 15%) = (37/60, 7/30, 3/20)
  node 2          (70%, 20%, 10%) = (7/10, 1/5, 1/10)
  node 3          (~61.67%, ~23.33%, 15%) = (37/60, 7/30, 3/20)
  node 4          (70%, 20%, 10%) = (7/10, 1/5, 1/10)
  node 5          (~61.67%, ~23.33%, 15%) = (37/60, 7/30, 3/20)
  differ by       ~8.33% = 1/12
  honest polygon  holds them all
  network         300 messages in 1,030 simulated ms

Plan in steps of 1/50
  from 1,2        (70%, 20%, 10%)
  from 3          (45%, 30%, 25%)
  from 4          (55%, 25%, 20%)
  from 5          (50%, 30%, 20%)
  backed area     (~53.33%, ~26.67%, 20%) (70%, 20%, 10%)
  adopt           (60%, 24%, 16%) = (3/5, 6/25, 4/25)
  off the aim by  5%
  blend           3/5 of node 1 + 2/5 of node 3
  blend           3/5 of node 2 + 2/5 of node 3
  blend           2/5 of node 1 + 2/5 of node 4 + 1/5 of node 5
