# Reviews

## 2027-01-09, after `--current` (0adfaa2)
**No bug found.**

### What was tried
- 13,000 random councils, each with and without `--current`: up to two liars of every kind, every
  network, and proposals that coincide, fall in line or have 16 digits. Current mixes lay on the
  backed area's edge, exactly one step away and just over. The final mixes, the backed area, keeping,
  the change, the rounded percentages and the blends' sums all passed checks in Python. So did the
  gap in runs of one round, and there the plan too, against every mix in steps of 5% or coarser.
- 16,000 more with up to three liars, looking for a panic or long fractions. The longest had about 42
  digits, after 39 rounds.
- About 65 odd or malformed command lines, a full disk, and the 16 given cases.
- 80 nodes (13 s), 21 with 5 liars (39 s), proposals of 1,000 digits, a current mix of 30,000 digits
  and a tolerance of 10^-100 (each 0.1 s or less).

### For the owner to decide
Each of these follows the rules in NOTES.md, but could hurt a council.

1. **With five nodes that all speak, over half of the small changes are still made.** This is the
   open question in NOTES.md: a current mix has to be in the backed area, which is small in such a
   group. The table has 200 months for each council, with `--plan 2%`, each month's plan as the next
   current mix, and honest proposals up to 3 points from a fixed base in reservoirs and groundwater.

   | Council | Kept | Changed by a step or less | Changed by more |
   |-|-|-|-|
   | the README's five, with its stubborn liar | 42 | 56 | 102 |
   | five honest nodes | 28 | 61 | 111 |
   | five, one of them silent | 102 | 0 | 98 |
   | seven honest nodes | 160 | 4 | 36 |

   In every one of those small changes, the current mix was inside the honest polygon. For example,
   `55%,28%,17% 41%,36%,23% 41%,48%,11% 43%,27%,30% 36%,37%,27% --plan 2% --current 42%,36%,22%`
   has no liar, yet moves half a step to `(41%, 36%, 23%)`, which is `not in steps`. The ticket's words
   would keep the current mix, and no row says why it wasn't kept. But following them would let a plan
   leave the honest polygon, as NOTES.md shows. Is the safer rule wanted, and should a row explain it?
2. **A thin backed area can put the plan far from where the nodes agreed.** With
   `90%,5%,5% 90%,5%,5% 90%,5%,5% 11%,47%,42% 11%,47%,42% 11%,47%,42% --plan 1%`, the nodes meet
   halfway, but the plan is one camp's own `(90%, 5%, 5%)`. The area is a segment, and only its ends
   are in whole steps. The only sign is `off the aim by  39.5%`. Should a near mix that's not in steps
   win over a far one that is?
3. **One liar can move the plan a long way within the honest polygon.** The README's four honest nodes
   adopt `(42%, 24%, 34%)` with `--plan 1%` if the fifth is silent. With `stubborn:1,0,0` they adopt
   `(60%, 30%, 10%)`, and with `stubborn:0,1,0`, `(23%, 57%, 20%)`. So a liar can also force a large
   change from the current mix, and `--current` doesn't damp that.
4. **On a real network, one honest proposal that misses the deadline can let a liar in.** The late node
   is taken for the liar, so the real one is trusted. The simulator always waits, so this was tried
   by calling `Plan.new` with the record `1,0,0 1,0,0 0,1,0 (late) 0,0,1` and steps of 2%. It kept a
   current mix of `49%,49%,2%`, whose desalination only the liar wants.
