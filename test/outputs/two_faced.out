5 nodes, allowing for 1 liar: 2 rounds to agree within 1/2 in every share.
A mix is (reservoirs, groundwater, desalination), and ~ marks a rounded number.

Proposals
  node 1          (11/20, 3/10, 3/20)
  node 2          (2/5, 9/20, 3/20)
  node 3          (9/20, 1/4, 3/10)
  node 4          (7/20, 7/20, 3/10)
  node 5          (0, 0, 1)  liar: two-faced
  honest polygon  (7/20, 7/20, 3/10) (9/20, 1/4, 3/10) (11/20, 3/10, 3/20) (2/5, 9/20, 3/20)

Round 1
  As nodes 1,2,3,4 heard it
    from 1          (11/20, 3/10, 3/20)
    from 2          (2/5, 9/20, 3/20)
    from 3          (9/20, 1/4, 3/10)
    from 4          (7/20, 7/20, 3/10)
    without 1       (7/20, 7/20, 3/10) (9/20, 1/4, 3/10) (2/5, 9/20, 3/20)
    without 2       (7/20, 7/20, 3/10) (9/20, 1/4, 3/10) (11/20, 3/10, 3/20)
    without 3       (7/20, 7/20, 3/10) (11/20, 3/10, 3/20) (2/5, 9/20, 3/20)
    without 4       (2/5, 9/20, 3/20) (9/20, 1/4, 3/10) (11/20, 3/10, 3/20)
    common area     (43/100, 33/100, 6/25)
    new mix         (43/100, 33/100, 6/25)
  The honest mixes now differ by 0

Round 2
  As nodes 1,2,3,4 heard it
    from 1,2,3,4    (43/100, 33/100, 6/25)
    from 5          (0, 0, 1)
    without 1       (0, 0, 1) (43/100, 33/100, 6/25)
    without 2       (0, 0, 1) (43/100, 33/100, 6/25)
    without 3       (0, 0, 1) (43/100, 33/100, 6/25)
    without 4       (0, 0, 1) (43/100, 33/100, 6/25)
    without 5       (43/100, 33/100, 6/25)
    common area     (43/100, 33/100, 6/25)
    new mix         (43/100, 33/100, 6/25)
  The honest mixes now differ by 0

Final mixes
  node 1          (43%, 33%, 24%) = (43/100, 33/100, 6/25)
  node 2          (43%, 33%, 24%) = (43/100, 33/100, 6/25)
  node 3          (43%, 33%, 24%) = (43/100, 33/100, 6/25)
  node 4          (43%, 33%, 24%) = (43/100, 33/100, 6/25)
  differ by       0% = 0
  honest polygon  holds them all
  network         575 messages in 80 simulated ms
