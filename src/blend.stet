// Blends of proposals, which show that a mix is supported without knowing who lied.
part proofs/blend

import big { Integer }
import ./common_area { Proposal, lies_among, omitting }
import ./fraction { Fraction }
import ./honesty { is_honest }
import ./mix { Mix, Source, part_of }
import ./ratio { Ratio }
import ./vector { Vector, determinant, volume }

pub data Portion { proposal: Proposal, weight: Fraction }
pub data Blend { portions: List<Portion> }

// It has one to three portions. Their weights are above zero, add up to one, and give exactly the
// mix's share of each source.
pub spec fn Blend.gives(self, mix: Mix) -> Bool {
  1 <= @portions.size <= 3
    and (every portion in @portions { portion.weight.value().above > 0 })
    and total_weight(@portions).equals(Ratio { above: 1, below: 1 })
    and every source: Source { blended(@portions, source).equals(mix.takes(source)) }
}

spec fn total_weight(portions: [Portion]) -> Ratio {
  last = portions.last() else return Ratio { above: 0, below: 1 }
  total_weight(portions[..portions.size - 1]).plus(last.weight.value())
}

spec fn blended(portions: [Portion], source: Source) -> Ratio {
  last = portions.last() else return Ratio { above: 0, below: 1 }
  blended(portions[..portions.size - 1], source)
    .plus(last.weight.value().times(last.proposal.mix.takes(source)))
}

pub spec fn Blend.draws_on(self, proposals: [Proposal]) -> Bool {
  every portion in @portions { proposals.has(portion.proposal) }
}

pub spec fn Blend.avoids(self, is_liar: [Bool]) -> Bool {
  every portion in @portions { is_honest(is_liar, portion.proposal.author) }
}

// For each way of omitting `doubt` of the proposals, takes the first blend of the rest that gives
// the mix. Returns each of those once, in order: by fewest proposals, and then by their positions.
// The mix has to be in the common area.
pub fn blends_for(mix: Mix, proposals: [Proposal], doubt: Size) -> List<Blend> {
  claim every blend in result { blend.gives(mix) and blend.draws_on(proposals) }

  // Whoever lied, if they're no more than the doubt, one blend does without them.
  claim every is_liar: List<Bool> {
    if lies_among(proposals, is_liar) <= doubt <= proposals.size {
      any blend in result { blend.avoids(is_liar) }
    }
  }

  // `unsettled` has what's left by each omitted set that has no blend yet.
  var unsettled = omitting(proposals, doubt), taken = List<Blend>()
  for_each_choice(proposals, chosen => {
    invariant every is_liar: List<Bool> {
      if lies_among(proposals, is_liar) <= doubt <= proposals.size {
        (any blend in taken { blend.avoids(is_liar) })
          or any kept in unsettled { lies_among(kept, is_liar) == 0 }
      }
    }

    if unsettled.any(kept => has_all(kept, chosen)) and Blend.of(chosen, mix) is some(blend) {
      // The blend stands in for each of the sets that it settles.
      prove every is_liar: List<Bool> {
        every kept in unsettled {
          if has_all(kept, chosen) and lies_among(kept, is_liar) == 0 { blend.avoids(is_liar) }
        }
      }

      unsettled.retain(kept => not has_all(kept, chosen))
      taken.push(blend)
    }
  })

  // A point in a polygon is a blend of three corners or fewer, by Carathéodory's theorem.
  if not unsettled.is_empty() { panic("each polygon holds the mix") }
  taken
}

// Visits each proposal, then each pair, and then each three.
fn for_each_choice(proposals: [Proposal], visit: fn([Proposal])) {
  for a in proposals { visit([a]) }

  for at, a in proposals {
    for b in proposals[at + 1..] { visit([a, b]) }
  }

  for first, a in proposals {
    later = proposals[first + 1..]
    for second, b in later {
      for c in later[second + 1..] { visit([a, b, c]) }
    }
  }
}

fn has_all(kept: [Proposal], proposals: [Proposal]) -> Bool {
  proposals.all(proposal => kept.has(proposal))
}

// Returns none unless there's just one way to blend them into the mix, and it uses them all. Where
// there are several ways, fewer of the proposals would do, and that blend comes first.
fn Blend.of(proposals: [Proposal], mix: Mix) -> Blend? {
  claim if result is some(blend) { blend.gives(mix) and blend.draws_on(proposals) }

  ingredients = proposals.map(proposal => proposal.mix)
  (amounts, batches) = try solve(ingredients, mix)
  if batches.sign() <= 0 or amounts.any(amount => amount.sign() <= 0) { return none }

  whole = batches.mul(mix.parts.sum())
  blend = Blend {
    portions: List.filled_by(proposals.size, at => Portion {
      proposal: proposals[at],
      weight: Fraction(amounts[at].mul(proposals[at].mix.parts.sum()), whole),
    }),
  }

  proof weights_give_mix(blend, amounts, ingredients, batches.value(), mix)
  blend
}

// Returns an amount of each ingredient's parts, and how many times the mix's parts those add up to.
fn solve(ingredients: [Mix], mix: Mix) -> (List<Integer>, Integer)? {
  claim if result is some((amounts, batches)) {
    1 <= amounts.size <= 3 and make_batches(amounts, ingredients, batches.value(), mix)
  }

  one = Integer.from_int(1)
  match ingredients {
    [a] => if a == mix { ([one], one) } else { none }
    [a, b] => {
      // As in `is_on_segment`, a third corner that's out of line has to get no weight.
      (amounts, batches) = coordinates(mix.parts, a.parts, b.parts, a.parts.cross(b.parts))
      if amounts.z.is_zero() { ([amounts.x, amounts.y], batches) } else { none }
    }
    [a, b, c] => {
      (amounts, batches) = coordinates(mix.parts, a.parts, b.parts, c.parts)
      ([amounts.x, amounts.y, amounts.z], batches)
    }
    else => panic("a blend has one to three proposals")
  }
}

// Solves for the point by Cramer's rule. It returns 0 batches if the corners are in line.
fn coordinates(point: Vector, a: Vector, b: Vector, c: Vector) -> (Vector, Integer) {
  claim every source: Source {
    result.0.x.value() * part_of(a, source)
        + result.0.y.value() * part_of(b, source)
        + result.0.z.value() * part_of(c, source)
      == result.1.value() * part_of(point, source)
  }

  amounts = Vector { x: volume(point, b, c), y: volume(a, point, c), z: volume(a, b, point) }
  batches = volume(a, b, c)
  proof cramers_rule_in_parts(point, a, b, c)
  if batches.sign() >= 0 { return (amounts, batches) }
  (Vector { x: amounts.x.neg(), y: amounts.y.neg(), z: amounts.z.neg() }, batches.neg())
}
