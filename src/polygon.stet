// Convex polygons of mixes. A mix is a point in a plane, with reservoirs across and groundwater up.
// The geometry works on a mix's whole-number parts, as homogeneous coordinates, so it never rounds.
import ./mix { Mix, all_meet }
import ./vector { Limit, Vector, cramers_rule, determinant, turn }

// A polygon may be as thin as a segment or a single point. Its corners go counterclockwise from the
// lowest of the leftmost, and no three are in line, so `==` compares shapes.
pub type Polygon { pub readonly corners: List<Mix> } where corners.size > 0

// The mix is inside or on the edge: no straight line parts it from the corners.
pub spec fn Polygon.holds(self, mix: Mix) -> Bool {
  every limit: Limit {
    if all_meet(@corners, limit) { mix.meets(limit) }
  }
}

// Returns the smallest polygon that holds all the mixes, by Andrew's monotone chain.
pub fn Polygon.around(mixes: [Mix]) -> Polygon {
  require mixes.size > 0
  claim every corner in result.corners { mixes.has(corner) }

  var sorted = copy mixes
  sorted.sort_with(is_before)
  sorted.dedup()
  prove every mix in sorted { mixes.has(mix) }
  if sorted.size == 1 { return Polygon { corners: sorted } }
  Polygon { corners: half_hull(sorted) + half_hull(sorted.reversed()) }
}

fn is_before(a: Mix, b: Mix) -> Bool {
  across = a.compare(b, :reservoirs)
  if across == 0 { a.compare(b, :groundwater) < 0 } else { across < 0 }
}

// Leaves out the last corner, where the other half begins.
fn half_hull(sorted: [Mix]) -> List<Mix> {
  claim every corner in result { sorted.has(corner) }

  var chain = List<Mix>()
  for mix in sorted {
    while chain.size >= 2
        and turn(chain[chain.size - 2].parts, chain[chain.size - 1].parts, mix.parts) <= 0 {
      _ = chain.pop()
    }

    chain.push(mix)
  }

  _ = chain.pop()
  chain
}

// A mix on the boundary counts as inside.
pub fn Polygon.contains(self, mix: Mix) -> Bool {
  claim every limit: Limit {
    if result and all_meet(@corners, limit) { mix.meets(limit) }
  }

  if @corners.has(mix) { return true }
  first = @corners[0]
  if @corners.size == 2 {
    return is_on_segment(mix.parts, first.parts, @corners[1].parts)
  }

  for at in 2..@corners.size {
    if is_in_triangle(mix.parts, first.parts, @corners[at - 1].parts, @corners[at].parts) {
      return true
    }
  }

  false
}

// By Cramer's rule, the last three turns are the signs of the weights that blend the corners into
// the point.
fn is_in_triangle(point: Vector, a: Vector, b: Vector, c: Vector) -> Bool {
  claim every limit: Limit {
    if result
        and a.slack(limit) >= 0
        and b.slack(limit) >= 0
        and (c.slack(limit) >= 0 or determinant(a, b, point) == 0) {
      point.slack(limit) >= 0
    }
  } by {
    cramers_rule(point, a, b, c, limit)
  }

  turn(a, b, c) > 0 and turn(point, b, c) >= 0 and turn(a, point, c) >= 0 and turn(a, b, point) >= 0
}

// A segment is the side of a triangle on which the third corner has no weight. Any third corner
// that's out of line will do, and the cross product always is.
fn is_on_segment(point: Vector, a: Vector, b: Vector) -> Bool {
  claim every limit: Limit {
    if result and a.slack(limit) >= 0 and b.slack(limit) >= 0 { point.slack(limit) >= 0 }
  }

  turn(a, b, point) == 0 and is_in_triangle(point, a, b, a.cross(b))
}

// Returns none if the polygons share no point. Each corner of the answer is a corner of one of
// them, or a place where their sides cross, which is as true of segments and points as of the rest.
pub fn Polygon.intersect(take self, other: Polygon) -> Polygon? {
  claim every limit: Limit {
    if result is some(both) and (all_meet(old @corners, limit) or all_meet(other.corners, limit)) {
      all_meet(both.corners, limit)
    }
  }

  if @corners.all(corner => other.contains(corner)) { return self }

  candidates = @corners + other.corners + other.sides().flat_map(side => @crossings(side))
  common = candidates.filter(mix => @contains(mix) and other.contains(mix))
  if common.is_empty() { none } else { Polygon.around(common) }
}

// Returns the part of the polygon whose dot product with the line isn't negative, if there's any.
pub fn Polygon.clip(self, line: Vector) -> Polygon? {
  claim if result is some(part) { all_meet(part.corners, line.limit()) }
  claim every limit: Limit {
    if result is some(part) and all_meet(@corners, limit) { all_meet(part.corners, limit) }
  }

  kept = @corners.filter(corner => line.dot(corner.parts).sign() >= 0) + @crossings(line)
  if kept.is_empty() { none } else { Polygon.around(kept) }
}

fn Polygon.crossings(self, line: Vector) -> List<Mix> {
  claim all_meet(result, line.limit())
  claim every limit: Limit {
    if all_meet(@corners, limit) { all_meet(result, limit) }
  }

  var found = List<Mix>()
  for at, corner in @corners {
    if crossing(corner.parts, @corner_after(at).parts, line) is some(mix) { found.push(mix) }
  }

  found
}

// Returns a corner whose shares, with those weights, add up to the least.
pub fn Polygon.lowest_corner(self, weights: Vector) -> Mix {
  claim every mix: Mix {
    if @holds(mix) { result.weighed(weights).at_most(mix.weighed(weights)) }
  }

  var lowest = @corners[0]
  for at, corner in @corners {
    invariant every seen in @corners[..at] {
      lowest.weighed(weights).at_most(seen.weighed(weights))
    }

    here = weights.dot(corner.parts).mul(lowest.parts.sum())
    if here.compare(weights.dot(lowest.parts).mul(corner.parts.sum())) < 0 { lowest = corner }
  }

  // To weigh at least that much is a straight-line limit.
  spec (own, least) = (weights.limit(), lowest.weighed(weights))
  spec limit = Limit {
    x: own.x * least.below - least.above,
    y: own.y * least.below - least.above,
    z: own.z * least.below - least.above,
  }

  prove every mix: Mix { mix.meets(limit) == least.at_most(mix.weighed(weights)) }
  lowest
}

// Returns the line along each side. Its dot product with a mix in the polygon is never negative.
pub fn Polygon.sides(self) -> List<Vector> {
  List.filled_by(@corners.size, at => @corners[at].parts.cross(@corner_after(at).parts))
}

fn Polygon.corner_after(self, at: Size) -> Mix { @corners[(at + 1) % @corners.size] }

// Returns where the segment from a to b passes from one side of the line to the other.
fn crossing(a: Vector, b: Vector, line: Vector) -> Mix? {
  claim if result is some(mix) { mix.meets(line.limit()) }
  claim every limit: Limit {
    if result is some(mix) and a.slack(limit) >= 0 and b.slack(limit) >= 0 { mix.meets(limit) }
  }

  (offset_a, offset_b) = (line.dot(a), line.dot(b))
  if offset_a.sign() * offset_b.sign() >= 0 { return none }
  Mix.of_ratio(a.scale(offset_b.abs()).add(b.scale(offset_a.abs())))
}
