5 nodes, allowing for 1 liar: 1 round to agree within 7/10 in every share.
A mix is (reservoirs, groundwater, desalination), and ~ marks a rounded number.

Proposals
  node 1          (48%, 19%, 33%)
  node 2          (57%, 38%, 5%)
  node 3          (40%, 26%, 34%)
  node 4          (34%, 36%, 30%)
  node 5          (54%, 36%, 10%)
  honest polygon  (34%, 36%, 30%) (40%, 26%, 34%) (48%, 19%, 33%) (57%, 38%, 5%)

Final mixes
  node 1          (47.7%, 31.5%, 20.8%) = (477/1000, 63/200, 26/125)
  node 2          (~53.94%, ~35.84%, ~10.21%) = (5853/10850, 3889/10850, 554/5425)
  node 3          (47.7%, 31.5%, 20.8%) = (477/1000, 63/200, 26/125)
  node 4          (~53.94%, ~35.84%, ~10.21%) = (5853/10850, 3889/10850, 554/5425)
  node 5          (47.7%, 31.5%, 20.8%) = (477/1000, 63/200, 26/125)
  differ by       ~10.59% = 2872/27125
  honest polygon  holds them all
  network         300 messages in 1,030 simulated ms

Plan in steps of 1/100
  from 1          (48%, 19%, 33%)
  from 2          (57%, 38%, 5%)
  from 3          (40%, 26%, 34%)
  from 4          (34%, 36%, 30%)
  from 5          (54%, 36%, 10%)
  backed area     (~41.41%, ~27.01%, ~31.59%) (~41.41%, ~27%, ~31.59%) (~53.94%, ~35.84%, ~10.21%) (54%, 36%, 10%)
  adopt           (~45.76%, ~30.12%, ~24.12%) = (389/850, 128/425, 41/170)  not in steps
  off the aim by  ~5.88%
  blend           10/17 of node 3 + 7/17 of node 5
  blend           2700/7123 of node 1 + 2000/7123 of node 2 + 2423/7123 of node 4
