# blend

`blend` helps a council of drought planners agree on a water supply mix, even if some of their nodes
lie. Each planner proposes shares for reservoirs, groundwater and desalination. The program simulates
their nodes over a network that delays messages, and gives one plan that the honest proposals support.

## Getting a plan
Run this from the project's folder:

    stet build
    tmp/main 60%,30%,10% 20%,60%,20% 30%,20%,50% 50%,10%,40% stubborn:0,0,1 --plan 1%

Each of the first five arguments is one node's proposal. That's three shares that add up to exactly
one, written as in `1/4`, `0.25` or `25%`. Node 5 is a liar that wants only desalination, though the
other nodes aren't told so. `--plan 1%` asks for a plan in steps of 1%. The output lists the proposals,
the *honest polygon* that the honest ones span, and the mix that each honest node ended at. It closes
with the plan:

    backed area     (30%, 20%, 50%) (35%, 17.5%, 47.5%) (~43.08%, ~21.54%, ~35.38%) (~41.67%, ~23.89%, ~34.44%)
    adopt           (42%, 22%, 36%) = (21/50, 11/50, 9/25)
    off the aim by  ~1.07%
    blend           52/75 of node 1 + 1/50 of node 2 + 43/150 of node 5
    blend           8/25 of node 1 + 14/25 of node 3 + 3/25 of node 4
    blend           8/35 of node 2 + 2/35 of node 3 + 5/7 of node 4

So the council should adopt 42% from reservoirs, 22% from groundwater and 36% from desalination. A `~`
marks a rounded number, and the other rows say why that's the plan:

- The *backed area* is the polygon of mixes that the starting proposals support, whoever lied. It's
  given by its corners. A node whose proposal was never accepted is a known liar, and is listed as
  `missing`.
- The *aim* is each source's median share in the last round's proposals. A mix's *gap* is the most
  that it's off the aim in any share. The plan is the backed mix in whole steps with the least gap.
- The *nearest mix* has the least gap in the whole backed area, in steps or not. A thin area may have
  no mix in steps, or only ones whose gap is over two steps more than that. Then the plan is the
  nearest mix, exactly, and is marked `not in steps`.
- Each *blend* of starting proposals gives exactly the plan. Whoever lied, at least one of them uses
  honest proposals alone.

The honest nodes each work out the same plan once the network is quiet, with no more messages. The
simulator can see when that is, but a real node can't. So the plan relies on a deadline by which every
honest message has come.

## Keeping the mix in force
Changing the supply isn't worth it for one step. `--current` gives the mix in force, which is written
like a proposal and needn't be in whole steps. The nodes work out the usual plan, and then keep the
current mix instead if it's backed and the two differ by at most one step in every share.

    tmp/main 60%,30%,10% 20%,60%,20% 30%,20%,50% 50%,10%,40% stubborn:0,0,1 --plan 1% --current 41%,22%,37%

That keeps the current mix, and the gap and the blends that follow these rows are its own:

    current         (41%, 22%, 37%)
    adopt           (41%, 22%, 37%) = (41/100, 11/50, 37/100)
    change          none

A mix that's two steps away gives the usual plan, and the change in each source:

    tmp/main 60%,30%,10% 20%,60%,20% 30%,20%,50% 50%,10%,40% stubborn:0,0,1 --plan 1% --current 40%,22%,38%

    current         (40%, 22%, 38%)
    adopt           (42%, 22%, 36%) = (21/50, 11/50, 9/25)
    change          (+2%, 0%, -2%)

A current mix outside the backed area is never kept, however near it is, since it may be one that only
a liar supports. Near or far, it's marked `not backed`. A mix on the area's edge is backed.

    tmp/main 60%,30%,10% 20%,60%,20% 30%,20%,50% 50%,10%,40% stubborn:0,0,1 --plan 1% --current 43%,22%,35%

    current         (43%, 22%, 35%)  not backed
    adopt           (42%, 22%, 36%) = (21/50, 11/50, 9/25)
    change          (-1%, 0%, +1%)

## What a council should know
- The proposals' order and the seed can move the plan by several points, even with no liar. With no
  liar and one round, as with `--tolerance 0.7`, they can't.
- The rounds aren't a vote. One liar can sway the plan far within the honest polygon, and a liar and
  one dissenter can pull all the rest halfway.
- On a real network, an honest proposal that missed the deadline could let a liar's mix in. The late
  node would be taken for the liar.
- With one liar among nine nodes or more, a `two-faced:` liar's proposal goes unheard.
- A plan that's `not in steps` should go back into `--current` as its exact fractions, since the
  rounded percentages can be `not backed`.

## Watching the rounds
Without `--plan`, the program prints each round's polygons and then the final mixes. Those differ a
little, and rounding one by hand can leave the honest polygon.

    tmp/main 60%,30%,10% 20%,60%,20% 30%,20%,50% 50%,10%,40% stubborn:0,0,1

In round 1, nodes 1 and 3 hear all five proposals, and draw these polygons:

    without 1       (0%, 0%, 100%) (50%, 10%, 40%) (20%, 60%, 20%)
    without 2       (0%, 0%, 100%) (50%, 10%, 40%) (60%, 30%, 10%) (30%, 20%, 50%)
    without 3       (0%, 0%, 100%) (50%, 10%, 40%) (60%, 30%, 10%) (20%, 60%, 20%)
    without 4       (0%, 0%, 100%) (60%, 30%, 10%) (20%, 60%, 20%)
    without 5       (20%, 60%, 20%) (30%, 20%, 50%) (50%, 10%, 40%) (60%, 30%, 10%)
    common area     (30%, 20%, 50%) (35%, 17.5%, 47.5%) (~43.08%, ~21.54%, ~35.38%) (~41.67%, ~23.89%, ~34.44%)
    new mix         (37%, 21%, 42%)

In each round, a node does five things:
1. It sends its mix by reliable broadcast, so that a liar can't tell two stories (src/broadcast.stet).
2. It waits until it's sure to share most of what it has heard with every honest node
   (src/exchange.stet).
3. It intersects the polygons that are left by omitting each possible set of liars, which gives its
   *common area* (src/common_area.stet).
4. It picks a mix well inside that area, which is its *middle*. The nodes' middles are at most 69/100
   as far apart as the honest nodes were (src/middle.stet).
5. It moves there, unless the fractions have grown long. Then it moves to a shorter mix right beside
   its middle, which is printed as `shortened` (src/shortening.stet).

The backed area is the common area of all that was accepted in round 1 (src/plan.stet).

## Liars and options
| In front of a proposal | The liar |
|-|-|
| `silent:` | sends nothing |
| `stubborn:` | proposes its own mix in every round |
| `two-faced:` | tells some nodes a different mix |
| `forger:` | drops messages, and makes up votes and reports |

| Option | Default | Meaning |
|-|-|-|
| `--liars N` | 1 | How many liars the nodes allow for. It takes at least 4N + 1 nodes. |
| `--tolerance SHARE` | 1% | How far the final mixes may differ in any share. It sets the number of rounds. |
| `--network NAME` | hostile | `steady`, `jittery` (random delays) or `hostile` (timed to keep the nodes apart). |
| `--seed N` | 1 | Decides the delays and the forgeries. |
| `--exact` | | Prints the polygons in fractions. The final mixes always have them. |
| `--plan STEP` | | Prints one plan to adopt, and not the rounds. STEP is 1/K for a whole K from 1 to 10,000, as in `5%`. |
| `--current MIX` | | The mix in force, which is kept if it's backed and within one step of the plan. It needs `--plan`. |

An option that takes a value is refused if it's given twice, even with the same value. A plan needs at
least one round, so `--plan` is refused with `--tolerance 1`. NOTES.md has the finer rules.

A refused command exits with 2, one that can't write its output with 101, and one whose pipe was
closed with 141. There's a polygon for every set of possible liars, so the work grows steeply:
13 nodes with 3 liars take under a second, 17 with 4 about 4 s, and 21 with 5 about 50 s.
With one liar, 80 nodes take about 20 s.

## What's proved, and what's tested
### Proved
These hold for groups of any size, on every network and seed, and for every run that ends without a
panic. A few rest on the checks in the next section, which says which. N is the stated number of
liars.

Of the rounds:
- A mix's three shares are exact fractions, never negative, that add up to one.
- An honest node's mix, after each round and at the end, lies within the polygon of the honest
  starting proposals.
- A group is refused exactly when it has fewer than 4N + 1 nodes, or more than N real liars.
- By the time that the network is quiet, every honest node has finished, even if the liars said
  nothing.
- By then, the honest nodes have all accepted the same mix from a liar in a round, or all none. From
  an honest node they've accepted the mix that it really held.
- In each round, any two honest nodes act on the same proposals from all but at most N of the nodes,
  and never on different mixes from one node.
- A node's middle is at least 31/100 of the way in from both ends of its common area, in each share.
- **If** any two honest nodes' common areas overlap in each round, then after r rounds their mixes
  differ by at most (7/10)^r in any share, and the final mixes are within the tolerance. That they
  overlap is only tested.

Of the plan, with or without a current mix, so long as the nodes wait until the network is quiet:
- Every honest node arrives at the very same plan and blends.
- The plan lies within the backed area, and within the polygon of the honest starting proposals.
- Without a current mix, the plan's gap from the aim is at most two steps more than that of any mix
  in the backed area. Finding the aim, and all of the backed area, is only tested.
- Every blend gives exactly the plan, from one to three of round 1's proposals, with weights above
  zero that add up to one.
- At least one blend uses honest starting proposals alone.

Of the current mix:
- The rule for keeping it never keeps a mix that's more than one step from the usual plan, or outside
  the backed area. It keeps any nearer one that it finds to be inside, though that it finds them all
  is only tested. When it doesn't keep the mix, the plan, its gap and its blends are the usual ones.
- The subtraction behind the `change` row is exact.

The proofs allow for any order of delivery and anything that a liar could send, so long as the network
names each message's true sender and loses nothing between honest nodes. They don't cover reading the
command line, passing `--plan` and `--current` on to the rules, or printing. Most of the claims are in
src/simulation.stet and src/plan.stet.

### Checked on every run
The program checks these as it comes to them, and stops with a panic (exit code 101) if one fails.
- The final mixes are within the tolerance. The check is proved to cover every pair of honest nodes
  and every share, and to come before the final mixes are printed.
- Shortening changes no share by more than a billionth in round 1, and half as much in each round
  after. The proof that the nodes converge allows for that.
- A node has heard more than 3N proposals when it moves, and their common area isn't empty.
- The best mix in steps is in the backed area. The proof of where the plan lies rests on this.
- When the nodes look for the nearest mix, some backed mix has the least gap that they worked out.
  The proof about the plan's gap rests on this.
- Each set of possible liars got a blend without them. The proof of an honest blend rests on this.
- No mix is built from a negative part or from nothing, and reducing a fraction leaves no remainder.

### Only tested
- A run comes to an end, and none of those checks fails.
- The fractions stay short. In runs from whole percentages, they reach about 20 digits, and one more
  for every two rounds or so. Long proposals can give longer ones, since a node that has only held
  one mix has no room to shorten the next.
- The common areas and the backed area are no smaller than they should be. They're compared with a
  plain model on generated points. By Helly's theorem, two honest nodes' common areas then overlap.
- The command line is read correctly, and the text shows what the nodes did. test/polygons.py works
  out every polygon in some runs with up to three liars, by its own geometry.
- The usual plan is the best mix in steps whenever that's near enough, and otherwise the nearest mix.
  Ties go the right way, and the blends are the first in order. Those are compared with trying every
  mix in steps, every place where the nearest mix could be, and every set of nodes. test/plans.py
  works out the printed plan, gap, change and marks by its own geometry, with and without a current
  mix, and checks that the finest step adds under a second.
- The printed change leads from the current mix to the plan, and `not backed` marks just the current
  mixes that are outside the backed area.
- With no liar and one round, the order and the seed don't move the plan.
- Each kind of liar and of network does what it's said to.
- The same command prints the same run. The compiler also keeps the clock, files and unseeded random
  numbers out of a run.
