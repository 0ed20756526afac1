// The search for an area's *nearest mix*, which needn't be in steps. It finds the least gap first,
// and then the mixes that have it.
part of aim

// No mix in the area has a smaller gap than `bound`.
spec fn Aim.is_lower_bound(self, bound: Ratio, area: Polygon) -> Bool {
  every mix: Mix {
    every gap: Ratio {
      if area.holds(mix) and @is_within(mix, gap) { bound.at_most(gap) }
    }
  }
}

// Returns the area's best mix of all. `least` has to be what `least_gap` gives for it.
fn Aim.nearest_mix(self, area: Polygon, least: Fraction) -> Mix {
  claim area.holds(result) and @is_within(result, least.value())

  @best_of(@part_within(area, least).corners)
}

// Returns the least gap of any mix in the area. Each set of weights gives a lower bound on the
// gaps, and by the duality of linear programs, some mix reaches the highest of them.
fn Aim.least_gap(self, area: Polygon) -> Fraction {
  claim @is_lower_bound(result.value(), area)

  var highest = Fraction.of(0, 1)
  for weights in weights_to_try(area) {
    if weights.length().is_zero() { continue }
    bound = @lower_bound(area, weights)
    if bound.exceeds(highest) { highest = bound }
  }

  highest
}

// Returns weights for each thing that can keep the least gap from being less.
fn weights_to_try(area: Polygon) -> List<Vector> {
  // One share can't get any nearer, or all three miss alike because they have to add up to one.
  var weights = directions() + [Vector.of(1, 1, 1), Vector.of(-1, -1, -1)]

  // Or the nearest mix is on a side, where getting nearer in one share means getting further in
  // another. The side's line, taken as weights, is lowest all along that side. Shares add up to
  // one, so that stays true if the same number is taken from all three weights. Taking away each
  // weight in turn makes that one zero, which leaves the weights for the other two shares.
  for side in area.sides() {
    for own in [side.x, side.y, side.z] { weights.push(side.add(Vector.filled(own.neg()))) }
  }

  weights
}

// More and less of each source.
fn directions() -> List<Vector> {
  [
    Vector.of(1, 0, 0),
    Vector.of(-1, 0, 0),
    Vector.of(0, 1, 0),
    Vector.of(0, -1, 0),
    Vector.of(0, 0, 1),
    Vector.of(0, 0, -1),
  ]
}

// No mix in the area has a smaller gap than this. A weighted mean of a mix's offsets is never more
// than its gap, and is least at a corner.
fn Aim.lower_bound(self, area: Polygon, weights: Vector) -> Fraction {
  claim @is_lower_bound(result.value(), area)

  lowest = area.lowest_corner(weights)
  lead = weights.dot(@offsets(lowest.parts))
  bound = Fraction(lead, weights.length().mul(@whole).mul(lowest.parts.sum()))
  prove lead.value() == @lead(lowest, weights)
  proof lowest_gives_bound(self, area, lowest, weights, bound.value())
  bound
}

// Returns the part of the area whose mixes have at most that gap. There has to be some.
fn Aim.part_within(self, area: Polygon, gap: Fraction) -> Polygon {
  claim every corner in result.corners { area.holds(corner) and @is_within(corner, gap.value()) }

  var part = copy area
  ways = directions()
  for at, way in ways {
    invariant every corner in part.corners { area.holds(corner) }
    invariant every done in ways[..at] { all_meet(part.corners, @no_further(done, gap.value())) }

    part = part.clip(@fence(way, gap)) else panic("a mix of the area has the least gap")
  }

  prove every corner in part.corners { @is_within(corner, gap.value()) } by {
    fences_close_in(self, corner, gap.value(), ways)
  }

  part
}

// Returns the line on which a mix is `gap` past the aim in that direction.
fn Aim.fence(self, direction: Vector, gap: Fraction) -> Vector {
  claim result.limit() == @no_further(direction, gap.value())

  reach = direction.dot(@parts).mul(gap.denominator).add(gap.numerator.mul(@whole))
  Vector.filled(reach).add(direction.scale(@whole.mul(gap.denominator).neg()))
}
