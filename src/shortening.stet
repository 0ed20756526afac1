// Keeps a node's fractions from growing without end.
//
// A common area can be a single point where two lines cross, with four times the digits of the
// mixes that they run through. So no choice within the area can stop the digits from compounding.
// But a node knows that the polygon of its own past mixes is safe too, which gives it room to round
// in.
part proofs/shortening

import big { Integer }
import ./fraction { Fraction }
import ./grid { mix_in_steps, rounded }
import ./middle { spread_after }
import ./mix { Mix, Source, all_meet, with_equal_sums }
import ./polygon { Polygon }
import ./ratio { Ratio, chain, minus_keeps_order }
import ./spread { agree_within, are_close, stay_close }
import ./vector { Limit, Vector }

// The most that shortening may change a share in that round: a billionth in the first, and half as
// much in each one after.
pub spec fn leeway(round: Size) -> Ratio {
  Ratio { above: 1, below: 1_000_000_000 * big.power(2, round) }
}

pub spec fn is_within_leeway(mix: Mix, middle: Mix, round: Size) -> Bool {
  every source: Source { are_close([mix, middle], source, leeway(round)) }
}

// Returns `middle` if it's short enough. Otherwise returns a mix right beside it, with fewer digits
// if there's room. `held` has the mixes that the node has held so far.
pub fn shortened(middle: Mix, held: [Mix], round: Size) -> Mix {
  claim is_within_leeway(result, middle, round)
  claim every limit: Limit {
    if middle.meets(limit) and all_meet(held, limit) { result.meets(limit) }
  }

  allowed = Fraction(Integer.from_int(1), Integer.from_int(1_000_000_000).shl(round))
  steps = allowed.denominator.mul_int(3)
  if held.has(middle) or middle.parts.sum().compare(steps.mul(steps)) <= 0 { return middle }

  nearby = box_around(middle, steps).intersect(Polygon.around(held + [middle]))
    else panic("both polygons hold the middle")
  mix = short_mix_in(nearby, steps)
  if not agree_within([mix, middle], allowed) { panic("the box is within the leeway") }
  prove every source: Source { are_close([mix, middle], source, leeway(round)) } by {
    stay_close([mix, middle], source, allowed.value(), leeway(round))
  }

  mix
}

// Its corners are on the grid, and within three steps of the mix in every share.
fn box_around(mix: Mix, steps: Integer) -> Polygon {
  x = mix.share(:reservoirs).in_steps(steps)
  y = mix.share(:groundwater).in_steps(steps)
  var points = List<Mix>()
  for across in -1..=1 {
    for up in -1..=1 {
      if mix_in_steps(x.add_int(across), y.add_int(up), steps) is some(point) { points.push(point) }
    }
  }

  Polygon.around(points)
}

// A polygon that has any width holds the points of a fine enough grid. A segment has a short end
// where it leaves the box.
fn short_mix_in(area: Polygon, coarsest: Integer) -> Mix {
  claim every limit: Limit {
    if all_meet(area.corners, limit) { result.meets(limit) }
  }

  corner = area.corners.min_by(mix => mix.parts.sum().magnitude.bit_length())
    else panic("a polygon has a corner")
  inside = average(area.corners)
  var steps = coarsest
  while steps.compare(corner.parts.sum()) < 0 {
    if rounded(inside, steps) is some(mix) and area.contains(mix) { return mix }
    steps = steps.mul(steps)
  }

  corner
}

fn average(mixes: [Mix]) -> Mix {
  var sum = Vector.of(0, 0, 0)
  for point in with_equal_sums(mixes) { sum = sum.add(point) }
  Mix.of_ratio(sum)
}
