5 nodes, allowing for 1 liar: 1 round to agree within 7/10 in every share.
A mix is (reservoirs, groundwater, desalination), and ~ marks a rounded number.

Proposals
  node 1          (100%, 0%, 0%)  liar: forger
  node 2          (55%, 30%, 15%)
  node 3          (40%, 45%, 15%)
  node 4          (45%, 25%, 30%)
  node 5          (35%, 35%, 30%)
  honest polygon  (35%, 35%, 30%) (45%, 25%, 30%) (55%, 30%, 15%) (40%, 45%, 15%)

Round 1
  As nodes 2,3,4,5 heard it
    from 1          (100%, 0%, 0%)
    from 2          (55%, 30%, 15%)
    from 3          (40%, 45%, 15%)
    from 5          (35%, 35%, 30%)
    without 1       (35%, 35%, 30%) (55%, 30%, 15%) (40%, 45%, 15%)
    without 2       (35%, 35%, 30%) (100%, 0%, 0%) (40%, 45%, 15%)
    without 3       (35%, 35%, 30%) (100%, 0%, 0%) (55%, 30%, 15%)
    without 5       (40%, 45%, 15%) (55%, 30%, 15%) (100%, 0%, 0%)
    common area     (55%, 30%, 15%)
    new mix         (55%, 30%, 15%)
  The honest mixes now differ by 0%

Final mixes
  node 2          (55%, 30%, 15%) = (11/20, 3/10, 3/20)
  node 3          (55%, 30%, 15%) = (11/20, 3/10, 3/20)
  node 4          (55%, 30%, 15%) = (11/20, 3/10, 3/20)
  node 5          (55%, 30%, 15%) = (11/20, 3/10, 3/20)
  differ by       0% = 0
  honest polygon  holds them all
  network         344 messages in 2,038 simulated ms
