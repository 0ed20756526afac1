# Reviews

## 2027-01-09, after `--current` (0adfaa2)
**No bug found.**

### What was tried
- 13,000 random councils, each with and without `--current`: up to two liars of every kind, every
  network, and proposals that coincide, fall in line or have 16 digits. Current mixes lay on the
  backed area's edge, exactly one step away and just over. The final mixes, the backed area, keeping,
  the change, the rounded percentages and the blends' sums all passed checks in Python. So did the
  gap in runs of one round, and there the plan too, against every mix in steps of 5% or coarser.
- 16,000 more with up to three liars, looking for a panic or long fractions. The longest had about 42
  digits, after 39 rounds.
- About 65 odd or malformed command lines, a full disk, and the 16 given cases.
- 80 nodes (13 s), 21 with 5 liars (39 s), proposals of 1,000 digits, a current mix of 30,000 digits
  and a tolerance of 10^-100 (each 0.1 s or less).

### For the owner to decide
Each of these follows the rules in NOTES.md, but could hurt a council.

1. **With five nodes that all speak, over half of the small changes are still made.** This is the
   open question in NOTES.md: a current mix has to be in the backed area, which is small in such a
   group. The table has 200 months for each council, with `--plan 2%`, each month's plan as the next
   current mix, and honest proposals up to 3 points from a fixed base in reservoirs and groundwater.

   | Council | Kept | Changed by a step or less | Changed by more |
   |-|-|-|-|
   | the README's five, with its stubborn liar | 42 | 56 | 102 |
   | five honest nodes | 28 | 61 | 111 |
   | five, one of them silent | 102 | 0 | 98 |
   | seven honest nodes | 160 | 4 | 36 |

   In every one of those small changes, the current mix was inside the honest polygon. For example,
   `55%,28%,17% 41%,36%,23% 41%,48%,11% 43%,27%,30% 36%,37%,27% --plan 2% --current 42%,36%,22%`
   has no liar, yet moves half a step to `(41%, 36%, 23%)`, which is `not in steps`. The ticket's words
   would keep the current mix, and no row says why it wasn't kept. But following them would let a plan
   leave the honest polygon, as NOTES.md shows. Is the safer rule wanted, and should a row explain it?
2. **A thin backed area can put the plan far from where the nodes agreed.** With
   `90%,5%,5% 90%,5%,5% 90%,5%,5% 11%,47%,42% 11%,47%,42% 11%,47%,42% --plan 1%`, the nodes meet
   halfway, but the plan is one camp's own `(90%, 5%, 5%)`. The area is a segment, and only its ends
   are in whole steps. The only sign is `off the aim by  39.5%`. Should a near mix that's not in steps
   win over a far one that is?
3. **One liar can move the plan a long way within the honest polygon.** The README's four honest nodes
   adopt `(42%, 24%, 34%)` with `--plan 1%` if the fifth is silent. With `stubborn:1,0,0` they adopt
   `(60%, 30%, 10%)`, and with `stubborn:0,1,0`, `(23%, 57%, 20%)`. So a liar can also force a large
   change from the current mix, and `--current` doesn't damp that.
4. **On a real network, one honest proposal that misses the deadline can let a liar in.** The late node
   is taken for the liar, so the real one is trusted. The simulator always waits, so this was tried
   by calling `Plan.new` with the record `1,0,0 1,0,0 0,1,0 (late) 0,0,1` and steps of 2%. It kept a
   current mix of `49%,49%,2%`, whose desalination only the liar wants.

## 2027-01-09, second review (236d791)
**No bug found.** This one looked at the printed rounds, plans of several rounds and the order of the
blends, which the first didn't check.

### What was tried
- 11,900 random councils with up to two liars, against a new model in Python that finds an area by
  half-planes and not by omitting nodes. It checked every row of every round, the rounding and the
  shortening (1,567 runs had some). It also checked the plan against every mix in steps of 2% or
  coarser, its gap, which blends are printed and in what order, and a current mix. Proposals included
  slivers, clusters 10^-40 wide, and mixes right beside an edge or a corner.
- 8,700 more such councils, with up to three liars and tolerances down to 10^-60, looking for panics
  and slow runs. The slowest took 8 s. Where digits were counted, they didn't compound.
- 33,000 short strings of digits, signs, points and the like as a share, against a grammar. Also
  repeated options, extreme seeds and `--liars`, bytes that aren't UTF-8, and a closed output.
- 1,200 councils run twice for the same text, and then with their own plan as `--current`, which was
  always kept.
- Groups of 13 to 80, in a ring or nearly in line, with and without `--plan 1/10000`. Memory stayed
  within 170 MB. The slowest, 21 nodes with 5 liars and 16-digit proposals, took 74 s and printed 351 MB.

### For the owner to decide
None of these breaks a stated rule. The first review's four questions are still open.

1. **The same proposals can give a very different plan, with no liar.** Their order and the messages'
   timing move the aim, and `--current` only absorbs one step of that.
   `39%,26%,35% 54%,32%,14% 37%,27%,36% 53%,31%,16% 37%,33%,30% 36%,28%,36% --plan 2% --current 46%,30%,24%`
   gives `change none`. With the proposals in reverse order, it gives `(-6%, -2%, +8%)`. The table has
   300 honest councils of each size, with proposals up to 10 points from a base in reservoirs and
   groundwater. Each was run with `--plan 2%`, and then again with that plan as `--current`.

   | Nodes | Changed by reversing the order | Changed by `--seed 2` | Largest change in a share |
   |-|-|-|-|
   | 5 | 56 | 77 | 19 points |
   | 6 | 36 | 44 | 10 points |
   | 7 | 21 | 25 | 6 points |
   | 9 | 5 | 6 | 4 points |

   So a council may reset its pumps though nobody changed their mind, and whoever runs the command can
   shop for a plan. Should the README warn of that, or the plan follow from round 1's record alone?
2. **Five honest nodes often get no plan in round numbers.** That was 82 of the 300 councils above,
   against 11 with six nodes and 1 with seven. The plan is then a corner, which can be far from where
   they agreed. `41%,24%,35% 48%,40%,12% 53%,37%,10% 41%,23%,36% 54%,30%,16% --plan 2%` agrees on about
   `(48%, 31%, 21%)`, but adopts `(869/1700, 71/204, 359/2550)`, with 14% desalination. In reverse
   order it adopts a corner with 33%. Should a plan that can't be in steps be the mix nearest the aim?
3. **One liar and one dissenter weigh as much as all the rest.** Eighteen nodes at `60%,30%,10%`, with
   `10%,10%,80% stubborn:10%,10%,80% --plan 1%`, adopt `(35%, 20%, 45%)`. That follows from moving to
   the middle of the common area, but a council may expect numbers to count.
4. **With one liar among nine nodes or more, `two-faced:` has no say.** Its proposal was never heard in
   any round of 300 such runs, since its two stories always split the echoes. So those runs don't try
   the rules against a two-faced liar whose mix gets in.
5. **A repeated option silently takes its last value.** `--current 41%,22%,37% --current 1,0,0` works
   out the change from `1,0,0`. The `current` row does show which was used.
