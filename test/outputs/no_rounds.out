5 nodes, allowing for 1 liar: 0 rounds to agree within 1 in every share.
A mix is (reservoirs, groundwater, desalination), and ~ marks a rounded number.

Proposals
  node 1          (60%, 30%, 10%)
  node 2          (20%, 60%, 20%)
  node 3          (30%, 20%, 50%)
  node 4          (50%, 10%, 40%)
  node 5          (0%, 0%, 100%)  liar: silent
  honest polygon  (20%, 60%, 20%) (30%, 20%, 50%) (50%, 10%, 40%) (60%, 30%, 10%)

Final mixes
  node 1          (60%, 30%, 10%) = (3/5, 3/10, 1/10)
  node 2          (20%, 60%, 20%) = (1/5, 3/5, 1/5)
  node 3          (30%, 20%, 50%) = (3/10, 1/5, 1/2)
  node 4          (50%, 10%, 40%) = (1/2, 1/10, 2/5)
  differ by       50% = 1/2
  honest polygon  holds them all
  network         0 messages in 0 simulated ms
