# Notes

## Open questions about the spec
None.

## Rules that must always hold
1. Every mix is three exact fractions, none negative, that add up to one.
2. An honest node's mix always lies within the polygon of the honest starting proposals, whatever
   the liars send and however late messages are.
3. A group too small for the stated number of liars is refused, and any other group is accepted.
4. Every honest node finishes, even if the liars say nothing.
5. The honest nodes' final mixes differ by no more than the tolerance in any share.
6. A liar can't get two honest nodes to accept different mixes from it in one round, or put words
   in an honest node's mouth. What one honest node accepts, they all do in the end.
7. The same command prints the same run.
8. The digits of a node's mix don't compound from round to round.
9. Every honest node arrives at the very same plan, from what it has accepted and never from who is
   marked as a liar.
10. The plan is a mix within the polygon of the honest starting proposals, whatever the liars send.
11. Every printed blend gives exactly the plan, and whoever lied, at least one of them uses honest
    proposals alone.
12. The plan is either the current mix, or the one that's adopted without `--current`.
13. The current mix plus the exact change is the plan.
14. Without `--current`, the plan's gap from the aim is at most two steps more than that of any
    backed mix.
15. A current mix is marked `not backed` exactly when it's outside the backed area, and is then never
    kept.

## Other rules that a user would notice
- Shares that don't add up to exactly one are refused, never rescaled: write `1/3`, not `33%`.
- Nodes are numbered from 1, in the order of their proposals.
- The tolerance is above 0 and at most 1. The number of rounds follows from it alone, so all are run
  even if the nodes agree sooner, and a tolerance of 1 takes none. All are printed, or with `--plan`
  none.
- Only honest nodes' polygons and final mixes are printed. Those that heard the same proposals and
  made the same move in a round share a paragraph.
- A node rounds its new mix to whole percentages, or else to more places, if that keeps it in the
  common area and near the middle. It keeps an exact middle that's already as short, such as thirds.
  Desalination takes what the rounding leaves. An area that's only a segment or a point seldom allows
  rounding, so a final fraction can have dozens of digits.
- A node never shortens a mix that it has held before, so nodes that all agree stay where they are.
- If a bug ever left the final mixes further apart than the tolerance, the command would print the
  rounds, and then stop with a panic in place of the final mixes.
- A liar may sway where in the honest polygon the nodes end up, but never take them outside it.
- `--plan` is refused unless its step equals 1/K for a whole K from 1 to 10,000, and with a tolerance
  that takes no rounds. The step is printed in lowest terms, so the coarsest is `1`.
- A node's record of a round has every proposal that it accepted, even after moving on. A node that's
  missing from round 1's is a known liar, and the doubt is `--liars` less the number missing.
- The backed area is what's common to the polygons of round 1's record, omitting in turn each set of
  as many nodes as the doubt. Its edge counts.
- The plan's aim is each source's median share in the last round's record, or midway between the
  middle two. That record has the mixes that went into the round, and not the final ones. A known
  liar's counts too, if it was accepted. The aim needn't add up to one.
- A mix's gap is the most that it differs from the aim in any share. The nearest mix is the one with
  the least gap in the whole backed area. Ties go to less desalination, then less groundwater.
- The nodes first choose the backed mix in whole steps that has the least gap, with the same ties. If
  there's none, or its gap is over two steps more than the nearest mix's, they choose the nearest
  mix, exactly.
- That choice is the plan, unless the current mix is in the backed area and differs from the choice by
  at most one step in every share. Then the current mix is the plan, with its own gap and blends. Any
  plan that isn't in whole steps is marked `not in steps`.
- `--current` is written like a proposal with no liar's word, and needn't be in whole steps. Anything
  else is refused, and so is the option without `--plan`.
- The `change` row is the plan less the current mix, or `none` if they're the same. Only an exact zero
  has no sign, so a change too small to show reads `~+0%` or `~-0%`.
- A blend has one to three of round 1's proposals, with weights above zero. Blends are ordered by
  fewest nodes, then by node numbers. For each omitted set, the first that uses none of it is taken,
  and those are printed once each, in that order. A blend of one node reads `1 of node 3`.

## Settled by the owner
- The command line gives one proposal for each node, with a word in front of a liar's. The stated
  number of liars defaults to the spec's one.
- "Converged" means within a tolerance in each share, 1% by default. With a liar and no bound on
  delays, no deterministic rules can promise that the rounds end in exact agreement.
- "Too small" means fewer than 4f + 1 nodes for f liars. That's the known bound for points in a plane
  when messages can be late (Mendes and Herlihy, 2013).
- A node moves to a simple mix near the middle of its common area. The exact middle favors none of
  the three sources, but rounding treats desalination differently, as above.
- A long mix is shortened, by at most a billionth, within the polygon of its aim and the node's own
  past mixes. So it may miss the common area, but never the honest polygon. Staying inside the area
  can double a fraction's digits in every round.
- No group is refused for being large, though each liar makes a run about twelve times as long, and a
  large group prints no round until it has been simulated.
- The limits in README.md's "What a council should know" are accepted.
- A current mix outside the backed area is never kept, so a council can be given a change of one step
  or less. Keeping it could break rules 10 and 11, and being in the honest polygon isn't enough,
  since the nodes don't know who lied (rule 9).
