5 nodes, allowing for 1 liar: 1 round to agree within 7/10 in every share.
A mix is (reservoirs, groundwater, desalination), and ~ marks a rounded number.

Proposals
  node 1          (1, 0, 0)
  node 2          (1, 0, 0)
  node 3          (0, 1, 0)
  node 4          (0, 1, 0)
  node 5          (0, 0, 1)  liar: stubborn
  honest polygon  (0, 1, 0) (1, 0, 0)

Round 1
  As nodes 1,3 heard it
    from 1,2        (1, 0, 0)
    from 3,4        (0, 1, 0)
    from 5          (0, 0, 1)
    without 1       (0, 0, 1) (1, 0, 0) (0, 1, 0)
    without 2       (0, 0, 1) (1, 0, 0) (0, 1, 0)
    without 3       (0, 0, 1) (1, 0, 0) (0, 1, 0)
    without 4       (0, 0, 1) (1, 0, 0) (0, 1, 0)
    without 5       (0, 1, 0) (1, 0, 0)
    common area     (0, 1, 0) (1, 0, 0)
    new mix         (1/2, 1/2, 0)
  As nodes 2,4 heard it
    from 1,2        (1, 0, 0)
    from 4          (0, 1, 0)
    from 5          (0, 0, 1)
    without 1       (0, 0, 1) (1, 0, 0) (0, 1, 0)
    without 2       (0, 0, 1) (1, 0, 0) (0, 1, 0)
    without 4       (0, 0, 1) (1, 0, 0)
    without 5       (0, 1, 0) (1, 0, 0)
    common area     (1, 0, 0)
    new mix         (1, 0, 0)
  The honest mixes now differ by 1/2

Final mixes
  node 1          (50%, 50%, 0%) = (1/2, 1/2, 0)
  node 2          (100%, 0%, 0%) = (1, 0, 0)
  node 3          (50%, 50%, 0%) = (1/2, 1/2, 0)
  node 4          (100%, 0%, 0%) = (1, 0, 0)
  differ by       50% = 1/2
  honest polygon  holds them all
  network         300 messages in 1,028 simulated ms
