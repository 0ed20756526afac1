// Blends of proposals, which show that a mix is supported without knowing who lied.
import big { Integer }
import ./fraction { Fraction }
import ./mix { Mix }
import ./safe_area { Proposal, omitting }
import ./vector { Vector }

pub data Portion { proposal: Proposal, weight: Fraction }
pub data Blend { portions: List<Portion> }

// For each way of omitting `doubt` of the proposals, takes the first blend of the rest that gives
// the mix. Returns each of those once, in order: by fewest proposals, and then by their positions.
// The mix has to be in the safe area.
pub fn backing(mix: Mix, proposals: [Proposal], doubt: Size) -> List<Blend> {
  var search = Search { mix, unbacked: omitting(proposals, doubt) }
  for a in proposals { search.consider([a]) }

  for at, a in proposals {
    for b in proposals[at + 1..] { search.consider([a, b]) }
  }

  for first, a in proposals {
    later = proposals[first + 1..]
    for second, b in later {
      for c in later[second + 1..] { search.consider([a, b, c]) }
    }
  }

  // A point in a polygon is a blend of three corners or fewer, by Carathéodory's theorem.
  if not search.unbacked.is_empty() { panic("each polygon holds the mix") }
  search.taken
}

// `unbacked` has what's left by each omitted set that has no blend yet.
type Search { mix: Mix, unbacked: List<List<Proposal>>, taken: List<Blend> = [] }

fn Search.consider(edit self, proposals: [Proposal]) {
  if not @unbacked.any(kept => has_all(kept, proposals)) { return }

  blend = Blend.of(proposals, @mix) else return
  @unbacked.retain(kept => not has_all(kept, proposals))
  @taken.push(blend)
}

fn has_all(kept: [Proposal], proposals: [Proposal]) -> Bool {
  proposals.all(proposal => kept.has(proposal))
}

// Returns none unless there's just one way to blend them into the mix, and it uses them all. Where
// there are several ways, fewer of the proposals would do, and that blend comes first.
fn Blend.of(proposals: [Proposal], mix: Mix) -> Blend? {
  (amounts, batches) = try solve(proposals.map(proposal => proposal.mix), mix)
  if batches.sign() <= 0 or amounts.any(amount => amount.sign() <= 0) { return none }

  whole = batches.mul(mix.parts.sum())
  Blend {
    portions: List.filled_by(proposals.size, at => Portion {
      proposal: proposals[at],
      weight: Fraction(amounts[at].mul(proposals[at].mix.parts.sum()), whole),
    }),
  }
}

// Returns an amount of each ingredient's parts, and how many times the mix's parts those add up to.
fn solve(ingredients: [Mix], mix: Mix) -> (List<Integer>, Integer)? {
  one = Integer.from_int(1)
  match ingredients {
    [a] => if a == mix { ([one], one) } else { none }
    [a, b] => {
      // As in `is_on_segment`, a third corner that's out of line has to get no weight.
      (amounts, batches) = coordinates(mix.parts, a.parts, b.parts, a.parts.cross(b.parts))
      if amounts.z.is_zero() { ([amounts.x, amounts.y], batches) } else { none }
    }
    [a, b, c] => {
      (amounts, batches) = coordinates(mix.parts, a.parts, b.parts, c.parts)
      ([amounts.x, amounts.y, amounts.z], batches)
    }
    else => panic("a blend has one to three proposals")
  }
}

// Solves for the point by Cramer's rule. It returns 0 batches if the corners are in line.
fn coordinates(point: Vector, a: Vector, b: Vector, c: Vector) -> (Vector, Integer) {
  amounts = Vector { x: point.cross(b).dot(c), y: a.cross(point).dot(c), z: a.cross(b).dot(point) }

  batches = a.cross(b).dot(c)
  if batches.sign() >= 0 { return (amounts, batches) }
  (amounts.scale(Integer.from_int(-1)), batches.neg())
}
