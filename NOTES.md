# Notes

## Rules that must always hold
1. Every mix is three exact fractions, none negative, that add up to one.
2. Each honest node's mix, and the plan, lie within the polygon of the honest starting proposals,
   whatever the liars send and however late messages are.
3. A group too small for the stated number of liars is refused, and none is refused for being large.
4. Every honest node finishes, even if the liars say nothing, and their final mixes differ by no more
   than the tolerance in any share.
5. A liar can't get two honest nodes to accept different mixes from it in one round, or put words
   in an honest node's mouth. What one honest node accepts, they all do in the end.
6. The same command prints the same run.
7. The digits of a node's mix don't compound from round to round.
8. Every honest node arrives at the very same plan, from what it has accepted and never from who is
   marked as a liar.
9. Every printed blend gives exactly the plan, and whoever lied, at least one of them uses honest
   proposals alone.
10. The usual plan, which is the one without `--current`, has a gap from the aim that's at most two
    steps more than that of any backed mix.
11. The plan is either the current mix or the usual plan, and the current mix plus the exact change
    is the plan.
12. A current mix is marked `not backed` exactly when it's outside the backed area, and is then never
    kept, even if that means a change of one step or less. Being in the honest polygon isn't enough,
    since the nodes don't know who lied.

## Other rules that a user would notice
### The command line
- Nodes are numbered from 1, in the order of their proposals.
- Shares that don't add up to exactly one are refused, never rescaled: write `1/3`, not `33%`.
- `--current` takes no liar's word.
- The tolerance is above 0 and at most 1. The number of rounds follows from it alone, so all are run
  even if the nodes agree sooner, and a tolerance of 1 takes none.

### The rounds
- Only honest nodes' polygons and final mixes are printed. Those that heard the same proposals and
  made the same move in a round share a paragraph.
- No round is printed until the whole run has been simulated. If a bug ever left the final mixes
  further apart than the tolerance, the rounds would still be printed before the panic.
- The exact middle of a common area favors none of the three sources. A node rounds it to whole
  percentages, or else to more places, if that keeps it in the area and near the middle, and
  desalination takes what the rounding leaves. It keeps an exact middle that's already as short, such
  as thirds. An area that's only a segment or a point seldom allows rounding, so a final fraction can
  have dozens of digits.
- A shortened mix is within the polygon of the node's middle and its own past mixes, so it may miss
  the common area. A node never shortens a mix that it has held before, so nodes that all agree stay
  where they are.

### The plan
- A node's record of a round has every proposal that it accepted, even after moving on.
- The backed area is what's common to the polygons of round 1's record, omitting in turn each set of
  as many nodes as are in doubt. That's `--liars` less the number that are missing.
- With an even number of proposals, the aim is midway between the middle two in each share. The last
  round's record has the mixes that went into that round, and not the final ones. A known liar's
  counts too, if it was accepted. The aim needn't add up to one.
- Between mixes with the same gap, ties go to less desalination, then less groundwater.
- A current mix that's kept is marked `not in steps` too, if it isn't in whole steps.
- The step is printed in lowest terms, so the coarsest is `1`.
- In the `change` row, only an exact zero has no sign, so a change too small to show reads `~+0%` or
  `~-0%`.
- Blends are ordered by fewest nodes, then by node numbers. For each omitted set, the first that uses
  none of it is taken, and those are printed once each, in that order. A blend of one node reads
  `1 of node 3`.
