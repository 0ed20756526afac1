// Where in its safe area a node moves, and how fast that brings the nodes together.
//
// A node's new mix is *central*: in each share, it's at least 3/10 of the way in from both ends of
// the area's range. Two honest nodes' areas share a point and lie among the last round's honest
// mixes, so each round leaves at most 7/10 of the spread.
part proofs/middle

import big { Integer }
import ./fraction { Fraction }
import ./mix { Mix, Range, Source, all_meet }
import ./polygon { Polygon }
import ./vector { Limit, Vector }

const margin = Fraction.of(3, 10)

// Returns how many rounds bring any proposals to within `tolerance` of each other in every share.
pub fn rounds_needed(tolerance: Fraction) -> Size {
  require tolerance.numerator.sign() > 0

  var spread = Fraction.of(1, 1), rounds: Size = 0
  while spread.exceeds(tolerance) {
    spread = spread.mul(Fraction.of(1, 1).sub(margin))
    rounds += 1
  }

  rounds
}

// Returns a central mix of the area, in few digits if it can. The exact middle can have many times
// the digits of the last round's mixes, which would compound from round to round.
pub fn simple_middle(area: Polygon) -> Mix {
  claim every limit: Limit {
    if all_meet(area.corners, limit) { result.meets(limit) }
  }

  middle = exact_middle(area.corners)
  var steps = Integer.from_int(100)
  while steps.compare(middle.parts.sum()) < 0 {
    if rounded(middle, steps) is some(mix) and area.contains(mix) and is_central(mix, area) {
      return mix
    }

    steps = steps.mul(steps)
  }

  middle
}

fn rounded(mix: Mix, steps: Integer) -> Mix? {
  x = mix.share(:reservoirs).in_steps(steps)
  y = mix.share(:groundwater).in_steps(steps)
  z = steps.sub(x).sub(y)
  if z.sign() < 0 { none } else { Mix.of_ratio(Vector { x, y, z }) }
}

fn is_central(mix: Mix, area: Polygon) -> Bool {
  Source.all.all(source => {
    (share, range) = (mix.share(source), Range.of(area.corners, source))
    gap = range.width().mul(margin)
    not gap.exceeds(share.sub(range.low)) and not gap.exceeds(range.high.sub(share))
  })
}

// Takes the midpoint of each share's range, and moves all three by the same amount so that they add
// up to one. That's the average of three points, each the center of the polygon's bounding box in
// two of the shares. In a plane such a center is inside the polygon, so the average is too, and
// it's at least a third of the way into each range.
fn exact_middle(corners: [Mix]) -> Mix {
  claim every limit: Limit {
    if all_meet(corners, limit) { result.meets(limit) }
  }

  points = with_equal_sums(corners)
  (xs, ys, zs) =
    (points.map(point => point.x), points.map(point => point.y), points.map(point => point.z))
  ends = Vector { x: sum_of_extremes(xs), y: sum_of_extremes(ys), z: sum_of_extremes(zs) }
  shortfall = points[0].sum().mul_int(2).sub(ends.sum())
  middle = ends.scale(Integer.from_int(3)).add(Vector.of(1, 1, 1).scale(shortfall))
  prove every limit: Limit {
    if all_meet(corners, limit) { middle.slack(limit) >= 0 }
  } by {
    middle_meets(points, xs, ys, zs, ends, middle, limit)
  }

  Mix.of_ratio(middle)
}

// Puts the mixes over a common denominator.
fn with_equal_sums(mixes: [Mix]) -> List<Vector> {
  claim every point in result { point.total() == result[0].total() }
  claim every limit: Limit {
    if all_meet(mixes, limit) {
      every point in result { point.slack(limit) >= 0 }
    }
  }

  var points = List<Vector>(), sum = Integer.from_int(1)
  for mix in mixes {
    invariant sum.value() > 0 and every point in points { point.total() == sum.value() }

    factor = mix.parts.sum()
    points = points.map(point => point.scale(factor))
    points.push(mix.parts.scale(sum))
    sum = sum.mul(factor)
  }

  points
}

fn sum_of_extremes(numbers: [Integer]) -> Integer {
  claim is_sum_of_extremes(numbers, result.value())

  var low = numbers[0], high = numbers[0]
  for at, number in numbers {
    invariant numbers.has(low) and numbers.has(high)
    invariant every seen in numbers[..at] { low.value() <= seen.value() <= high.value() }

    if number.compare(low) < 0 { low = number }
    if number.compare(high) > 0 { high = number }
  }

  low.add(high)
}
