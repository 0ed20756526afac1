# Notes

## Open questions about the spec
- **Who supplies the proposals, and who lies?** The command line does: one proposal for each node,
  with a word in front of a liar's. The stated number of liars defaults to the spec's one.
- **How close is "converged"?** With a liar and no bound on delays, no deterministic rules can
  promise exact agreement. So the user gives a tolerance, 1% by default, which applies to each share.
- **How small is "too small"?** Fewer than 4f + 1 nodes for f liars. That's the known bound for
  points in a plane when messages can be late (Mendes and Herlihy, 2013).
- **Where in the common area does a node move?** To a simple mix near its middle. The exact middle
  favors none of the three sources, but rounding treats desalination differently, as below.
- **Does a new mix have to be exactly inside the common area?** No: the spec says "toward", and
  staying inside can double a fraction's digits in every round. A long mix is shortened, by at most a
  billionth, within the polygon of its aim and the node's own past mixes. So it may miss the common
  area, but never the honest polygon. The alternative is that some runs never finish.
- **Should a very large group be refused?** The spec sets no limit, so none is. But each liar makes a
  run about twelve times as long, and a large group prints nothing until it has been simulated. The
  alternative is to refuse more than some number of polygons or messages.

## Rules that must always hold
1. Every mix is three exact fractions, none negative, that add up to one.
2. An honest node's mix always lies within the polygon of the honest starting proposals, whatever
   the liars send and however late messages are.
3. A group too small for the stated number of liars is refused, and any other group is accepted.
4. Every honest node finishes, even if the liars say nothing.
5. The honest nodes' final mixes differ by no more than the tolerance in any share.
6. A liar can't get two honest nodes to accept different mixes from it in one round, or put words
   in an honest node's mouth. What one honest node accepts, they all do in the end.
7. The same command prints the same run.
8. The digits of a node's mix don't compound from round to round.

## Other rules that a user would notice
- Shares that don't add up to exactly one are refused, never rescaled: write `1/3`, not `33%`.
- Nodes are numbered from 1, in the order of their proposals.
- The tolerance is above 0 and at most 1. The number of rounds follows from it alone, so all are run
  and printed even if the nodes agree sooner, and a tolerance of 1 takes none.
- Only honest nodes' polygons and final mixes are printed. Those that heard the same proposals and
  made the same move in a round share a paragraph.
- A node rounds its new mix to whole percentages, or else to more places, if that keeps it in the
  common area and near the middle. It keeps an exact middle that's already as short, such as thirds.
  Desalination takes what the rounding leaves. An area that's only a segment or a point seldom allows
  rounding, so a final fraction can have dozens of digits.
- A node never shortens a mix that it has held before, so nodes that all agree stay where they are.
- If a bug ever left the final mixes further apart than the tolerance, the command would print the
  rounds, and then stop with a panic in place of the final mixes.
- A liar may sway where in the honest polygon the nodes end up, but never take them outside it.
