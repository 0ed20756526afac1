5 nodes, allowing for 1 liar: 2 rounds to agree within 49/100 in every share.
A mix is (reservoirs, groundwater, desalination), and ~ marks a rounded number.

Proposals
  node 1          (60%, 30%, 10%)
  node 2          (20%, 60%, 20%)
  node 3          (30%, 20%, 50%)
  node 4          (50%, 10%, 40%)
  node 5          (0%, 0%, 100%)  liar: stubborn
  honest polygon  (20%, 60%, 20%) (30%, 20%, 50%) (50%, 10%, 40%) (60%, 30%, 10%)

Round 1
  As nodes 1,3 heard it
    from 1          (60%, 30%, 10%)
    from 2          (20%, 60%, 20%)
    from 3          (30%, 20%, 50%)
    from 4          (50%, 10%, 40%)
    from 5          (0%, 0%, 100%)
    without 1       (0%, 0%, 100%) (50%, 10%, 40%) (20%, 60%, 20%)
    without 2       (0%, 0%, 100%) (50%, 10%, 40%) (60%, 30%, 10%) (30%, 20%, 50%)
    without 3       (0%, 0%, 100%) (50%, 10%, 40%) (60%, 30%, 10%) (20%, 60%, 20%)
    without 4       (0%, 0%, 100%) (60%, 30%, 10%) (20%, 60%, 20%)
    without 5       (20%, 60%, 20%) (30%, 20%, 50%) (50%, 10%, 40%) (60%, 30%, 10%)
    common area     (30%, 20%, 50%) (35%, 17.5%, 47.5%) (~43.08%, ~21.54%, ~35.38%) (~41.67%, ~23.89%, ~34.44%)
    new mix         (37%, 21%, 42%)
  As nodes 2,4 heard it
    from 1          (60%, 30%, 10%)
    from 2          (20%, 60%, 20%)
    from 4          (50%, 10%, 40%)
    from 5          (0%, 0%, 100%)
    without 1       (0%, 0%, 100%) (50%, 10%, 40%) (20%, 60%, 20%)
    without 2       (0%, 0%, 100%) (50%, 10%, 40%) (60%, 30%, 10%)
    without 4       (0%, 0%, 100%) (60%, 30%, 10%) (20%, 60%, 20%)
    without 5       (20%, 60%, 20%) (50%, 10%, 40%) (60%, 30%, 10%)
    common area     (~43.08%, ~21.54%, ~35.38%)
    new mix         (~43.08%, ~21.54%, ~35.38%)
  The honest mixes now differ by ~6.62%

Round 2
  As nodes 1,3 heard it
    from 1,3        (37%, 21%, 42%)
    from 2,4        (~43.08%, ~21.54%, ~35.38%)
    from 5          (0%, 0%, 100%)
    without 1       (0%, 0%, 100%) (~43.08%, ~21.54%, ~35.38%) (37%, 21%, 42%)
    without 2       (0%, 0%, 100%) (~43.08%, ~21.54%, ~35.38%) (37%, 21%, 42%)
    without 3       (0%, 0%, 100%) (~43.08%, ~21.54%, ~35.38%) (37%, 21%, 42%)
    without 4       (0%, 0%, 100%) (~43.08%, ~21.54%, ~35.38%) (37%, 21%, 42%)
    without 5       (37%, 21%, 42%) (~43.08%, ~21.54%, ~35.38%)
    common area     (37%, 21%, 42%) (~43.08%, ~21.54%, ~35.38%)
    new mix         (~40.04%, ~21.27%, ~38.69%)
  As nodes 2,4 heard it
    from 1          (37%, 21%, 42%)
    from 2,4        (~43.08%, ~21.54%, ~35.38%)
    from 5          (0%, 0%, 100%)
    without 1       (0%, 0%, 100%) (~43.08%, ~21.54%, ~35.38%)
    without 2       (0%, 0%, 100%) (~43.08%, ~21.54%, ~35.38%) (37%, 21%, 42%)
    without 4       (0%, 0%, 100%) (~43.08%, ~21.54%, ~35.38%) (37%, 21%, 42%)
    without 5       (37%, 21%, 42%) (~43.08%, ~21.54%, ~35.38%)
    common area     (~43.08%, ~21.54%, ~35.38%)
    new mix         (~43.08%, ~21.54%, ~35.38%)
  The honest mixes now differ by ~3.31%

Final mixes
  node 1          (~40.04%, ~21.27%, ~38.69%) = (1041/2600, 553/2600, 503/1300)
  node 2          (~43.08%, ~21.54%, ~35.38%) = (28/65, 14/65, 23/65)
  node 3          (~40.04%, ~21.27%, ~38.69%) = (1041/2600, 553/2600, 503/1300)
  node 4          (~43.08%, ~21.54%, ~35.38%) = (28/65, 14/65, 23/65)
  differ by       ~3.31% = 43/1300
  honest polygon  holds them all
  network         600 messages in 1,271 simulated ms
