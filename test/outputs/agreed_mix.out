5 nodes, allowing for 1 liar: 13 rounds to agree within 1/100 in every share.
A mix is (reservoirs, groundwater, desalination), and ~ marks a rounded number.

Proposals
  node 1          (41%, 24%, 35%)
  node 2          (48%, 40%, 12%)
  node 3          (53%, 37%, 10%)
  node 4          (41%, 23%, 36%)
  node 5          (54%, 30%, 16%)
  honest polygon  (41%, 23%, 36%) (54%, 30%, 16%) (53%, 37%, 10%) (48%, 40%, 12%) (41%, 24%, 35%)

Final mixes
  node 1          (~47.89%, ~31.34%, ~20.77%) = (21575733/45056000, 52950761/168960000, 140400961/675840000)
  node 2          (~47.89%, ~31.34%, ~20.77%) = (6472877/13516800, 15885889/50688000, 42115289/202752000)
  node 3          (~47.89%, ~31.34%, ~20.77%) = (21575733/45056000, 52950761/168960000, 140400961/675840000)
  node 4          (~47.89%, ~31.34%, ~20.77%) = (6472877/13516800, 15885889/50688000, 42115289/202752000)
  node 5          (~47.89%, ~31.34%, ~20.77%) = (21575733/45056000, 52950761/168960000, 140400961/675840000)
  differ by       ~0% = 49993/2027520000
  honest polygon  holds them all
  network         3,900 messages in 3,925 simulated ms

Plan in steps of 1/50
  from 1          (41%, 24%, 35%)
  from 2          (48%, 40%, 12%)
  from 3          (53%, 37%, 10%)
  from 4          (41%, 23%, 36%)
  from 5          (54%, 30%, 16%)
  backed area     (~41.51%, ~24.23%, ~34.26%) (~42.42%, ~24.65%, ~32.93%) (~51.12%, ~34.8%, ~14.08%) (~51.06%, ~34.9%, ~14.04%) (~41.74%, ~24.81%, ~33.45%)
  adopt           (~47.89%, ~31.34%, ~20.77%) = (6472877/13516800, 15885889/50688000, 42115289/202752000)  not in steps
  off the aim by  0%
  blend           543543/1699840 of node 1 + 54845489/168284160 of node 2 + 29813957/84142080 of node 5
  blend           1236577/4055040 of node 1 + 930989/1622016 of node 3 + 9919/81920 of node 4
  blend           1236577/35819520 of node 2 + 119028023/214917120 of node 3 + 17693927/42983424 of node 4
