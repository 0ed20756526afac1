# blend

Drought planners each propose shares for reservoirs, groundwater and desalination, and some of their
nodes may lie. `blend` simulates the nodes converging on a mix that the honest proposals support,
over a network that delays messages. It prints each round's polygons and the final mixes.

## Running it

    stet build
    tmp/main 60%,30%,10% 20%,60%,20% 30%,20%,50% 50%,10%,40% stubborn:0,0,1

Each argument is one node's proposal: three shares that add up to exactly one, written as in `1/4`,
`0.25` or `25%`. Here node 5 is a liar that wants only desalination. In round 1, nodes 1 and 3 hear
all five proposals, and draw these polygons, each given by its corners:

    without 1       (0%, 0%, 100%) (50%, 10%, 40%) (20%, 60%, 20%)
    without 2       (0%, 0%, 100%) (50%, 10%, 40%) (60%, 30%, 10%) (30%, 20%, 50%)
    without 3       (0%, 0%, 100%) (50%, 10%, 40%) (60%, 30%, 10%) (20%, 60%, 20%)
    without 4       (0%, 0%, 100%) (60%, 30%, 10%) (20%, 60%, 20%)
    without 5       (20%, 60%, 20%) (30%, 20%, 50%) (50%, 10%, 40%) (60%, 30%, 10%)
    common area     (30%, 20%, 50%) (35%, 17.5%, 47.5%) (~43.08%, ~21.54%, ~35.38%) (~41.67%, ~23.89%, ~34.44%)
    new mix         (37%, 21%, 42%)

| In front of a proposal | The liar |
|-|-|
| `silent:` | sends nothing |
| `stubborn:` | proposes its own mix in every round |
| `two-faced:` | tells some nodes a different mix |
| `forger:` | drops messages, and makes up votes and reports |

| Option | Default | Meaning |
|-|-|-|
| `--liars N` | 1 | How many liars the nodes allow for. It takes at least 4N + 1 nodes. |
| `--tolerance SHARE` | 1% | How far the final mixes may differ in any share. It sets the number of rounds. |
| `--network NAME` | hostile | `steady`, `jittery` (random delays) or `hostile` (timed to keep the nodes apart). |
| `--seed N` | 1 | Decides the delays and the forgeries. |
| `--exact` | | Prints the polygons in fractions. The final mixes always have them. |

A refused command exits with 2. There's a polygon for every set of possible liars, so the work grows
steeply: 13 nodes with 3 liars take under a second, 17 with 4 about 4 s, and 21 with 5 about 50 s.
With one liar, 80 nodes take about 20 s.

## What a node does in each round
1. It sends its mix by reliable broadcast, so that a liar can't tell two stories (src/broadcast.stet).
2. It waits until it's sure to share most of what it has heard with every honest node
   (src/exchange.stet).
3. It intersects the polygons that are left by omitting each possible set of liars
   (src/safe_area.stet).
4. It moves to a mix near the middle of that common area, which leaves the honest nodes at most 7/10
   as far apart as they were (src/middle.stet).

## What's proved, and what's tested
**Proved,** for every run that returns:
- A mix's three shares are exact fractions, never negative, that add up to one.
- An honest node's mix, after each round and at the end, lies within the polygon of the honest
  starting proposals. The part about a node's rules covers any order of delivery and anything that a
  liar could send, so long as the network names each message's true sender.
- A group is refused exactly when it has fewer than 4N + 1 nodes for N stated liars, or more than N
  real ones.

**Checked on every run,** with a panic if it fails: every honest node finishes, a common area is never
empty, no mix is built from a negative part or from nothing, and reducing a fraction leaves no
remainder.

**Only tested:**
- The final mixes are within the tolerance, and each round shrinks the spread as promised.
- Honest nodes never accept different mixes from one liar in a round.
- The polygons and the common area are no smaller than they should be. They're compared with a plain
  model on generated points.
- The command line is read correctly, the text shows what the nodes did, and a seed repeats its run.
