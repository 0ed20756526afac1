// Why the exact middle of a polygon is inside it, and central.
part of middle

spec fn is_sum_of_extremes(numbers: [Integer], ends: Int) -> Bool {
  (any low in numbers {
    every number in numbers { low.value() + number.value() <= ends }
  })
    and (any high in numbers {
      every number in numbers { high.value() + number.value() >= ends }
    })
}

// If every point (u, v) has a * u + b * v + c >= 0, so does the center of their bounding box. It
// does at least as well as the average of the point that's worst in u and the one that's worst in
// v.
proof fn box_center_meets(
  us: [Integer],
  vs: [Integer],
  u_ends: Int,
  v_ends: Int,
  a: Int,
  b: Int,
  c: Int,
) {
  require us.size == vs.size, is_sum_of_extremes(us, u_ends), is_sum_of_extremes(vs, v_ends)
  require every at in 0..us.size { a * us[at].value() + b * vs[at].value() + c >= 0 }
  claim a * u_ends + b * v_ends + 2 * c >= 0
}

proof fn middle_meets(
  points: [Vector],
  xs: [Integer],
  ys: [Integer],
  zs: [Integer],
  ends: Vector,
  middle: Vector,
  limit: Limit,
) {
  require points.size > 0, xs.size == points.size, ys.size == points.size, zs.size == points.size
  require every at, point in points {
    xs[at] == point.x and ys[at] == point.y and zs[at] == point.z
  }

  require every point in points {
    point.total() == points[0].total() and point.slack(limit) >= 0
  }

  require is_sum_of_extremes(xs, ends.x.value())
  require is_sum_of_extremes(ys, ends.y.value())
  require is_sum_of_extremes(zs, ends.z.value())
  require middle.x.value() == 3 * ends.x.value() + 2 * points[0].total() - ends.total()
  require middle.y.value() == 3 * ends.y.value() + 2 * points[0].total() - ends.total()
  require middle.z.value() == 3 * ends.z.value() + 2 * points[0].total() - ends.total()
  claim middle.slack(limit) >= 0

  (x, y, z, total) = (ends.x.value(), ends.y.value(), ends.z.value(), points[0].total())
  box_center_meets(xs, ys, x, y, limit.x - limit.z, limit.y - limit.z, limit.z * total)
  box_center_meets(ys, zs, y, z, limit.y - limit.x, limit.z - limit.x, limit.x * total)
  box_center_meets(zs, xs, z, x, limit.z - limit.y, limit.x - limit.y, limit.y * total)
}

proof fn stays_well_inside(share: Ratio, low: Ratio, high: Ratio, a: Ratio, b: Ratio, c: Ratio) {
  require is_well_inside(share, low, high), share.equals(a), low.equals(b), high.equals(c)
  claim is_well_inside(a, b, c)

  // Swaps each number for its equal, first in the margin and then in the room on each side.
  part = Ratio { above: 31, below: 100 }
  minus_keeps_order(c, b, high, low)
  times_keeps_order(c.minus(b), high.minus(low), part)
  (gap, other_gap) = (high.minus(low).times(part), c.minus(b).times(part))
  minus_keeps_order(share, low, a, b)
  minus_keeps_order(high, share, c, a)
  chain(other_gap, gap, share.minus(low))
  chain(other_gap, share.minus(low), a.minus(b))
  chain(other_gap, gap, high.minus(share))
  chain(other_gap, high.minus(share), c.minus(a))
}

proof fn central_in_range(
  mix: Mix,
  corners: [Mix],
  source: Source,
  share: Ratio,
  low: Ratio,
  high: Ratio,
) {
  require every corner in corners {
    low.at_most(corner.takes(source)) and corner.takes(source).at_most(high)
  }

  require any corner in corners { low.equals(corner.takes(source)) }
  require any corner in corners { high.equals(corner.takes(source)) }
  require share.equals(mix.takes(source)), is_well_inside(share, low, high)
  claim is_central_among(mix, corners, source)

  if corners.first_where(corner => low.equals(corner.takes(source))) is some(least)
      and corners.first_where(corner => high.equals(corner.takes(source))) is some(most) {
    stays_well_inside(share, low, high, mix.takes(source), least.takes(source), most.takes(source))
    prove every corner in corners {
      least.takes(source).at_most(corner.takes(source))
        and corner.takes(source).at_most(most.takes(source))
    } by {
      // One step for each end of the range.
      chain(least.takes(source), low, corner.takes(source))
      chain(corner.takes(source), high, most.takes(source))
    }

    prove is_central_between(mix, least, most, corners, source)
  }
}

proof fn middle_is_central(
  corners: [Mix],
  points: [Vector],
  ends: Vector,
  middle: Vector,
  mix: Mix,
  source: Source,
) {
  require points.size > 0, corners.size == points.size, mix.has_ratio(middle)
  require every at, point in points {
    corners[at].has_ratio(point) and point.total() == points[0].total()
  }

  require has_ends(points, :reservoirs, ends.x.value())
  require has_ends(points, :groundwater, ends.y.value())
  require has_ends(points, :desalination, ends.z.value())
  require middle.total() == 6 * points[0].total()
  require part_of(middle, source)
    == 3 * part_of(ends, source) + 2 * points[0].total() - ends.total()
  claim is_central_among(mix, corners, source)

  total = points[0].total()
  prove has_ends(points, source, part_of(ends, source)) by { cases source }
  if points.first_where(low => every point in points {
    part_of(low, source) + part_of(point, source) <= part_of(ends, source)
  }) is some(least)
      and points.first_where(high => every point in points {
        part_of(high, source) + part_of(point, source) >= part_of(ends, source)
      }) is some(most) {
    (low, high) = (part_of(least, source), part_of(most, source))
    prove low + high == part_of(ends, source)
    prove low - high <= 2 * total - ends.total() <= high - low by { cases source }
    share = Ratio { above: part_of(middle, source), below: 6 * total }
    (lowest, highest) = (Ratio { above: low, below: total }, Ratio { above: high, below: total })
    third_is_well_inside(part_of(middle, source), low, high, total)
    prove every at, corner in corners {
      lowest.at_most(corner.takes(source)) and corner.takes(source).at_most(highest)
    } by {
      own = Ratio { above: part_of(points[at], source), below: total }
      prove corner.takes(source).equals(own)
      prove low <= own.above <= high
      prove lowest.at_most(own) and own.at_most(highest)
      chain(lowest, own, corner.takes(source))
      chain(corner.takes(source), own, highest)
    }

    central_in_range(mix, corners, source, share, lowest, highest)
  }
}

spec fn has_ends(points: [Vector], source: Source, ends: Int) -> Bool {
  (any low in points {
    every point in points { part_of(low, source) + part_of(point, source) <= ends }
  })
    and (any high in points {
      every point in points { part_of(high, source) + part_of(point, source) >= ends }
    })
}

proof fn third_is_well_inside(sixths: Int, low: Int, high: Int, total: Int) {
  require total > 0, 4 * low + 2 * high <= sixths <= 2 * low + 4 * high
  claim is_well_inside(
    Ratio { above: sixths, below: 6 * total },
    Ratio { above: low, below: total },
    Ratio { above: high, below: total },
  )
}

// Carries a comparison of fractions in lowest terms over to the ratios that they stand for.
proof fn leaves_margin(
  exact_width: Ratio,
  width: Ratio,
  gap: Ratio,
  room: Ratio,
  exact_room: Ratio,
) {
  require width.equals(exact_width),
    room.equals(exact_room),
    gap.equals(width.times(margin.value()))
  claim if gap.at_most(room) {
    exact_width.times(Ratio { above: 31, below: 100 }).at_most(exact_room)
  }

  part = Ratio { above: 31, below: 100 }
  chain(exact_width.times(part), width.times(margin.value()), gap)
}

proof fn find_ends(points: [Vector], numbers: [Integer], source: Source, ends: Int) {
  require numbers.size == points.size, is_sum_of_extremes(numbers, ends)
  require every at, point in points { numbers[at].value() == part_of(point, source) }
  claim has_ends(points, source, ends)
}
