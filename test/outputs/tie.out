3 nodes, allowing for 0 liars: 13 rounds to agree within 1/100 in every share.
A mix is (reservoirs, groundwater, desalination), and ~ marks a rounded number.

Proposals
  node 1          (0%, 0%, 100%)
  node 2          (0%, 100%, 0%)
  node 3          (100%, 0%, 0%)
  honest polygon  (0%, 0%, 100%) (100%, 0%, 0%) (0%, 100%, 0%)

Final mixes
  node 1          (~33.33%, ~33.33%, ~33.33%) = (1/3, 1/3, 1/3)
  node 2          (~33.33%, ~33.33%, ~33.33%) = (1/3, 1/3, 1/3)
  node 3          (~33.33%, ~33.33%, ~33.33%) = (1/3, 1/3, 1/3)
  differ by       0% = 0
  honest polygon  holds them all
  network         936 messages in 3,132 simulated ms

Plan in steps of 1/2
  from 1          (0%, 0%, 100%)
  from 2          (0%, 100%, 0%)
  from 3          (100%, 0%, 0%)
  backed area     (0%, 0%, 100%) (100%, 0%, 0%) (0%, 100%, 0%)
  adopt           (50%, 50%, 0%) = (1/2, 1/2, 0)
  off the aim by  ~33.33%
  blend           1/2 of node 2 + 1/2 of node 3
