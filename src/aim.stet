// What a plan tries to be near: the median share of each source. The medians needn't add up to one,
// so an aim isn't a mix.
part proofs/aim

import big { Integer }
import ./fraction { Fraction }
import ./grid { Row, Steps, quotient, rows_in }
import ./mix { Mix, Source, all_meet, part_of }
import ./polygon { Polygon }
import ./ratio { Ratio, chain, plus_keeps_order }
import ./vector { Limit, Vector, over_one_denominator }

// Each share is its part over `whole`, so that gaps can be compared without reducing a fraction.
pub type Aim { parts: Vector, whole: Integer }
  claim @whole.value() > 0

// The mix differs from the aim by at most `gap` in every share.
spec fn Aim.is_within(self, mix: Mix, gap: Ratio) -> Bool {
  every source: Source {
    wanted = Ratio { above: part_of(@parts, source), below: @whole.value() }
    mix.takes(source).minus(wanted).at_most(gap) and wanted.minus(mix.takes(source)).at_most(gap)
  }
}

// No mix in the area has a smaller gap than `floor`.
spec fn Aim.is_floor(self, floor: Ratio, area: Polygon) -> Bool {
  every mix: Mix {
    every gap: Ratio {
      if area.holds(mix) and @is_within(mix, gap) { floor.at_most(gap) }
    }
  }
}

// The mix's gap is at most two steps more than that of any mix in the area.
pub spec fn Aim.is_nearly_best(self, mix: Mix, area: Polygon, steps: Steps) -> Bool {
  every other: Mix {
    every gap: Ratio {
      if area.holds(other) and @is_within(other, gap) {
        @is_within(mix, two_steps_past(gap, steps))
      }
    }
  }
}

spec fn two_steps_past(gap: Ratio, steps: Steps) -> Ratio {
  gap.plus(Ratio { above: 2, below: steps })
}

pub fn Aim.median_of(mixes: [Mix]) -> Aim {
  require mixes.size > 0

  (parts, whole) = over_one_denominator(
    median(mixes, :reservoirs),
    median(mixes, :groundwater),
    median(mixes, :desalination),
  )
  Aim { parts, whole }
}

fn median(mixes: [Mix], source: Source) -> Fraction {
  var sorted = copy mixes
  sorted.sort_with((a, b) => a.compare(b, source) < 0)
  (low, high) = (sorted[(sorted.size - 1) / 2], sorted[sorted.size / 2])
  low.share(source).add(high.share(source)).mul(Fraction.of(1, 2))
}

// Returns the most that the mix differs from the aim in any share.
pub fn Aim.gap(self, mix: Mix) -> Fraction {
  claim @is_within(mix, result.value())

  largest = @scaled_gap(mix.parts)
  gap = Fraction(largest, @whole.mul(mix.parts.sum()))
  proof bound_is_gap(self, mix, largest.value(), gap.value())
  gap
}

// This is the gap, times the aim's `whole` and the sum of the parts.
fn Aim.scaled_gap(self, parts: Vector) -> Integer {
  gaps = @offsets(parts)
  var largest = gaps.x.abs()
  for gap in [gaps.y.abs(), gaps.z.abs()] {
    if gap.compare(largest) > 0 { largest = gap }
  }

  largest
}

// How far each share is above the aim, scaled in the same way.
fn Aim.offsets(self, parts: Vector) -> Vector {
  parts.scale(@whole).add(@parts.scale(parts.sum().neg()))
}

// Returns the area's nearest mix in steps, if its gap is within two steps of the least. Otherwise
// it returns the nearest mix of all, since a thin area's few mixes in steps can all be far off.
pub fn Aim.choose(self, area: Polygon, steps: Steps) -> Mix {
  claim every limit: Limit {
    if all_meet(area.corners, limit) { result.meets(limit) }
  }

  claim @is_nearly_best(result, area, steps)

  least = @least_gap(area)
  if @nearest_in_steps(area, steps) is some(mix) and @is_near_enough(mix, least, steps) {
    proof near_floor_is_nearly_best(self, mix, least.value(), area, steps)
    return mix
  }

  nearest = @nearest(@part_within(area, least).corners)
  proof stays_within_two_steps(self, nearest, least.value(), steps)

  // It's at the floor, so no mix of the area is nearer.
  proof near_floor_is_nearly_best(self, nearest, least.value(), area, steps)
  nearest
}

fn Aim.is_near_enough(self, mix: Mix, least: Fraction, steps: Steps) -> Bool {
  claim if result { @is_within(mix, two_steps_past(least.value(), steps)) }

  (gap, two_steps) = (@gap(mix), Fraction.of(2, steps))
  allowed = least.add(two_steps)
  spec (floor, exact) = (least.value(), Ratio { above: 2, below: steps })
  proof plus_keeps_order(floor, two_steps.value(), floor, exact)
  proof chain(allowed.value(), floor.plus(two_steps.value()), floor.plus(exact))
  not gap.exceeds(allowed)
}

// Returns the least gap of any mix in the area. Each set of weights gives a floor under the gaps,
// and by the duality of linear programs, the highest of these floors is reached.
fn Aim.least_gap(self, area: Polygon) -> Fraction {
  claim @is_floor(result.value(), area)

  // What keeps the gap from being less is one share, or shares that have to add up to one, or a
  // side of the area with two of the shares.
  var tried = directions() + [Vector.of(1, 1, 1), Vector.of(-1, -1, -1)]
  for side in area.sides() {
    for part in [side.x, side.y, side.z] { tried.push(side.add(Vector.filled(part.neg()))) }
  }

  var highest = Fraction.of(0, 1)
  for weights in tried {
    if weights.length().is_zero() { continue }
    floor = @floor(area, weights)
    if floor.exceeds(highest) { highest = floor }
  }

  highest
}

// More and less of each source.
fn directions() -> List<Vector> {
  [
    Vector.of(1, 0, 0),
    Vector.of(-1, 0, 0),
    Vector.of(0, 1, 0),
    Vector.of(0, -1, 0),
    Vector.of(0, 0, 1),
    Vector.of(0, 0, -1),
  ]
}

// No mix in the area has a smaller gap than this. A weighted mean of a mix's offsets is never more
// than its gap, and is least at a corner.
fn Aim.floor(self, area: Polygon, weights: Vector) -> Fraction {
  claim @is_floor(result.value(), area)

  lowest = area.lowest_corner(weights)
  lead = weights.dot(@offsets(lowest.parts))
  floor = Fraction(lead, weights.length().mul(@whole).mul(lowest.parts.sum()))
  prove lead.value() == @lead(lowest, weights)
  proof lowest_gives_floor(self, area, lowest, weights, floor.value())
  floor
}

// Returns the part of the area whose mixes have at most that gap. There has to be some.
fn Aim.part_within(self, area: Polygon, gap: Fraction) -> Polygon {
  claim every corner in result.corners { area.holds(corner) and @is_within(corner, gap.value()) }

  var part = copy area
  ways = directions()
  for at, way in ways {
    invariant every corner in part.corners { area.holds(corner) }
    invariant every done in ways[..at] { all_meet(part.corners, @no_further(done, gap.value())) }

    part = part.clip(@fence(way, gap)) else panic("a mix of the area has the least gap")
  }

  prove every corner in part.corners { @is_within(corner, gap.value()) } by {
    fences_close_in(self, corner, gap.value(), ways)
  }

  part
}

// Returns the line on which a mix is `gap` past the aim in that direction.
fn Aim.fence(self, direction: Vector, gap: Fraction) -> Vector {
  claim result.limit() == @no_further(direction, gap.value())

  reach = direction.dot(@parts).mul(gap.denominator).add(gap.numerator.mul(@whole))
  Vector.filled(reach).add(direction.scale(@whole.mul(gap.denominator).neg()))
}

fn Aim.nearest_in_steps(self, area: Polygon, steps: Steps) -> Mix? {
  claim if result is some(mix) { area.holds(mix) }

  rows = rows_in(area, steps)
  if rows.is_empty() { return none }

  mix = @nearest(rows.map(row => @nearest_in(row)))
  if not area.contains(mix) { panic("the rows are within the area") }
  mix
}

// Gives the answer that `nearest` would for all of the row's mixes, without trying them.
fn Aim.nearest_in(self, row: Row) -> Mix {
  // Reservoirs and groundwater divide the steps that are left. The larger of their two gaps grows
  // both ways from where they miss the aim by the same amount.
  wanted = @parts.scale(Integer.from_int(row.steps))
  left = row.steps - row.desalination
  even = quotient(@whole.mul_int(left).sub(wanted.x).add(wanted.y), @whole.mul_int(2), :half_down)
  best = even.clamp(row.least, row.most)

  // If desalination has the largest gap, then mixes with less groundwater may tie with that one.
  gap = @scaled_gap(Vector.of(left - best, best, row.desalination))
  least_groundwater = quotient(wanted.y.sub(gap), @whole, :ceiling)
  most_reservoirs = quotient(wanted.x.add(gap), @whole, :floor)
  row.mix(max(row.least, max(least_groundwater, left - most_reservoirs)))
}

// Returns the mix with the least gap. Ties go to less desalination, then less groundwater.
fn Aim.nearest(self, mixes: [Mix]) -> Mix {
  require mixes.size > 0
  claim mixes.has(result)

  var best = mixes[0]
  for mix in mixes {
    if @prefers(mix, best) { best = mix }
  }

  best
}

fn Aim.prefers(self, mix: Mix, other: Mix) -> Bool {
  by_gap = @scaled_gap(mix.parts)
    .mul(other.parts.sum())
    .compare(@scaled_gap(other.parts).mul(mix.parts.sum()))
  (by_gap, mix.compare(other, :desalination), mix.compare(other, :groundwater)) < (0, 0, 0)
}
