// Where in its common area a node moves, and how fast that brings the nodes together.
//
// A node's *middle* is a mix that's central: in each share, it's at least 31/100 of the way in from
// both ends of the area's range. Two honest nodes' areas share a point and lie among the last
// round's honest mixes, so their middles leave at most 69/100 of the spread. The rounds are counted
// at 7/10, which leaves room to shorten the mixes.
part proofs/middle, proofs/shrinking

import big { Integer }
import ./fraction { Fraction }
import ./grid { rounded }
import ./mix { Mix, Source, all_meet, part_of, with_equal_sums }
import ./polygon { Polygon }
import ./ratio { Ratio, chain, minus_keeps_order, times_keeps_order }
import ./spread { Range, are_close }
import ./vector { Limit, Vector }

const margin = Fraction.of(31, 100)
const kept_each_round = Fraction.of(7, 10)

// The share is at least 31/100 of the way in from both ends.
spec fn is_well_inside(share: Ratio, low: Ratio, high: Ratio) -> Bool {
  gap = high.minus(low).times(Ratio { above: 31, below: 100 })
  gap.at_most(share.minus(low)) and gap.at_most(high.minus(share))
}

spec fn are_extremes(low: Mix, high: Mix, corners: [Mix], source: Source) -> Bool {
  every corner in corners {
    low.takes(source).at_most(corner.takes(source))
      and corner.takes(source).at_most(high.takes(source))
  }
}

pub spec fn is_central_among(mix: Mix, corners: [Mix], source: Source) -> Bool {
  any low in corners {
    any high in corners { is_central_between(mix, low, high, corners, source) }
  }
}

spec fn is_central_between(mix: Mix, low: Mix, high: Mix, corners: [Mix], source: Source) -> Bool {
  opaque

  are_extremes(low, high, corners, source)
    and is_well_inside(mix.takes(source), low.takes(source), high.takes(source))
}

// The area is within the polygon of the last round's honest mixes, and `mix` is central in it.
pub spec fn is_fair_move(last: [Mix], area: [Mix], mix: Mix) -> Bool {
  (every limit: Limit {
    if all_meet(last, limit) { all_meet(area, limit) }
  }) and every source: Source { is_central_among(mix, area, source) }
}

// One area doesn't lie wholly above the other in that share, as it can't if they share a point.
pub spec fn reaches_down_to(area: [Mix], other: [Mix], source: Source) -> Bool {
  any low in area {
    any high in other { low.takes(source).at_most(high.takes(source)) }
  }
}

// The most that the honest mixes may differ in a share, after that many rounds.
pub spec fn spread_after(rounds: Int) -> Ratio {
  if rounds <= 0 { return Ratio { above: 1, below: 1 } }
  spread_after(rounds - 1).times(Ratio { above: 7, below: 10 })
}

// Returns how many rounds bring any proposals to within `tolerance` of each other in every share.
pub fn rounds_needed(tolerance: Fraction) -> Size {
  require tolerance.numerator.sign() > 0
  claim spread_after(result).at_most(tolerance.value())

  var spread = Fraction.of(1, 1), rounds: Size = 0
  while spread.exceeds(tolerance) {
    invariant spread_after(rounds).at_most(spread.value())

    spec last = spread.value()
    spread = spread.mul(kept_each_round)
    proof one_more_round(rounds, last, spread.value())
    rounds += 1
  }

  proof chain(spread_after(rounds), spread.value(), tolerance.value())
  rounds
}

// Returns a central mix of the area, in few digits if the area has room to round in.
pub fn simple_middle(area: Polygon) -> Mix {
  claim every limit: Limit {
    if all_meet(area.corners, limit) { result.meets(limit) }
  }

  claim every source: Source { is_central_among(result, area.corners, source) }

  middle = exact_middle(area.corners)
  var steps = Integer.from_int(100)
  while steps.compare(middle.parts.sum()) < 0 {
    if rounded(middle, steps) is some(mix) and area.contains(mix) and is_central(mix, area) {
      return mix
    }

    steps = steps.mul(steps)
  }

  middle
}

fn is_central(mix: Mix, area: Polygon) -> Bool {
  claim every source: Source {
    if result { is_central_among(mix, area.corners, source) }
  }

  Source.all.all(source => is_central_in_share(mix, area.corners, source))
}

fn is_central_in_share(mix: Mix, corners: [Mix], source: Source) -> Bool {
  claim if result { is_central_among(mix, corners, source) }

  (share, range) = (mix.share(source), Range.of(corners, source))
  is_inside = is_past_margins(share, range)
  proof if is_inside {
    central_in_range(mix, corners, source, share.value(), range.low.value(), range.high.value())
  }

  is_inside
}

fn is_past_margins(share: Fraction, range: Range) -> Bool {
  claim if result {
    is_well_inside(share.value(), range.low.value(), range.high.value())
  }

  width = range.width()
  gap = width.mul(margin)
  (below, above) = (share.sub(range.low), range.high.sub(share))

  // One step for each end of the range.
  proof {
    (own, low, high) = (share.value(), range.low.value(), range.high.value())
    leaves_margin(high.minus(low), width.value(), gap.value(), below.value(), own.minus(low))
    leaves_margin(high.minus(low), width.value(), gap.value(), above.value(), high.minus(own))
  }

  not gap.exceeds(below) and not gap.exceeds(above)
}

// Takes the midpoint of each share's range, and moves all three by the same amount so that they add
// up to one. That's the average of three points, each the center of the polygon's bounding box in
// two of the shares. In a plane such a center is inside the polygon, so the average is too, and
// it's at least a third of the way into each range.
fn exact_middle(corners: [Mix]) -> Mix {
  claim every limit: Limit {
    if all_meet(corners, limit) { result.meets(limit) }
  }

  claim every source: Source { is_central_among(result, corners, source) }

  points = with_equal_sums(corners)
  (xs, ys, zs) =
    (points.map(point => point.x), points.map(point => point.y), points.map(point => point.z))
  ends = Vector { x: sum_of_extremes(xs), y: sum_of_extremes(ys), z: sum_of_extremes(zs) }
  shortfall = points[0].sum().mul_int(2).sub(ends.sum())
  middle = ends.scale(Integer.from_int(3)).add(Vector.of(1, 1, 1).scale(shortfall))
  prove every limit: Limit {
    if all_meet(corners, limit) { middle.slack(limit) >= 0 }
  } by {
    middle_meets(points, xs, ys, zs, ends, middle, limit)
  }

  proof {
    find_ends(points, xs, :reservoirs, ends.x.value())
    find_ends(points, ys, :groundwater, ends.y.value())
    find_ends(points, zs, :desalination, ends.z.value())
  }

  mix = Mix.of_ratio(middle)
  prove every source: Source { is_central_among(mix, corners, source) } by {
    middle_is_central(corners, points, ends, middle, mix, source)
  }

  mix
}

fn sum_of_extremes(numbers: [Integer]) -> Integer {
  claim is_sum_of_extremes(numbers, result.value())

  var low = numbers[0], high = numbers[0]
  for at, number in numbers {
    invariant numbers.has(low) and numbers.has(high)
    invariant every seen in numbers[..at] { low.value() <= seen.value() <= high.value() }

    if number.compare(low) < 0 { low = number }
    if number.compare(high) > 0 { high = number }
  }

  low.add(high)
}
