5 nodes, allowing for 1 liar: 13 rounds to agree within 1/100 in every share.
A mix is (reservoirs, groundwater, desalination), and ~ marks a rounded number.

Proposals
  node 1          (11/20, 7/25, 17/100)
  node 2          (41/100, 9/25, 23/100)
  node 3          (41/100, 12/25, 11/100)
  node 4          (43/100, 27/100, 3/10)
  node 5          (9/25, 37/100, 27/100)
  honest polygon  (9/25, 37/100, 27/100) (43/100, 27/100, 3/10) (11/20, 7/25, 17/100) (41/100, 12/25, 11/100)

Final mixes
  node 1          (~41.45%, ~35.33%, ~23.22%) = (16976577/40960000, 5789/16384, 9510923/40960000)
  node 2          (~41.45%, ~35.33%, ~23.22%) = (1697651/4096000, 72363/204800, 951089/4096000)
  node 3          (~41.45%, ~35.33%, ~23.22%) = (16976577/40960000, 5789/16384, 9510923/40960000)
  node 4          (~41.45%, ~35.33%, ~23.22%) = (1697651/4096000, 72363/204800, 951089/4096000)
  node 5          (~41.45%, ~35.33%, ~23.22%) = (16976577/40960000, 5789/16384, 9510923/40960000)
  differ by       ~0% = 1/409600
  honest polygon  holds them all
  network         3,900 messages in 3,925 simulated ms

Plan in steps of 1/50
  from 1          (11/20, 7/25, 17/100)
  from 2          (41/100, 9/25, 23/100)
  from 3          (41/100, 12/25, 11/100)
  from 4          (43/100, 27/100, 3/10)
  from 5          (9/25, 37/100, 27/100)
  backed area     (41/100, 9/25, 23/100) (253/612, 293/850, 3701/15300) (127/300, 17/50, 71/300) (5867/13900, 1227/3475, 125/556)
  current         (21/50, 9/25, 11/50)  not backed
  adopt           (~41.45%, ~35.33%, ~23.22%) = (1697651/4096000, 72363/204800, 951089/4096000)  not in steps
  change          (-22669/4096000, -273/40960, +49969/4096000)
  off the aim by  0
  blend           110019/4505600 of node 1 + 4159709/4505600 of node 2 + 7371/140800 of node 4
  blend           9093/81920 of node 1 + 54683/81920 of node 2 + 567/2560 of node 5
  blend           2795301/10403840 of node 1 + 710879/10403840 of node 3 + 344883/520192 of node 5
  blend           217843/327680 of node 2 + 36673/327680 of node 3 + 18291/81920 of node 4
