// Why the exact middle of a polygon is inside it.
part of middle

spec fn is_sum_of_extremes(numbers: [Integer], ends: Int) -> Bool {
  (any low in numbers {
    every number in numbers { low.value() + number.value() <= ends }
  })
    and (any high in numbers {
      every number in numbers { high.value() + number.value() >= ends }
    })
}

// If every point (u, v) has a * u + b * v + c >= 0, so does the center of their bounding box. It
// does at least as well as the average of the point that's worst in u and the one that's worst in
// v.
proof fn box_center_meets(
  us: [Integer],
  vs: [Integer],
  u_ends: Int,
  v_ends: Int,
  a: Int,
  b: Int,
  c: Int,
) {
  require us.size == vs.size, is_sum_of_extremes(us, u_ends), is_sum_of_extremes(vs, v_ends)
  require every at in 0..us.size { a * us[at].value() + b * vs[at].value() + c >= 0 }
  claim a * u_ends + b * v_ends + 2 * c >= 0
}

proof fn middle_meets(
  points: [Vector],
  xs: [Integer],
  ys: [Integer],
  zs: [Integer],
  ends: Vector,
  middle: Vector,
  limit: Limit,
) {
  require points.size > 0, xs.size == points.size, ys.size == points.size, zs.size == points.size
  require every at, point in points {
    xs[at] == point.x and ys[at] == point.y and zs[at] == point.z
  }

  require every point in points {
    point.total() == points[0].total() and point.slack(limit) >= 0
  }

  require is_sum_of_extremes(xs, ends.x.value())
  require is_sum_of_extremes(ys, ends.y.value())
  require is_sum_of_extremes(zs, ends.z.value())
  require middle.x.value() == 3 * ends.x.value() + 2 * points[0].total() - ends.total()
  require middle.y.value() == 3 * ends.y.value() + 2 * points[0].total() - ends.total()
  require middle.z.value() == 3 * ends.z.value() + 2 * points[0].total() - ends.total()
  claim middle.slack(limit) >= 0

  (x, y, z, total) = (ends.x.value(), ends.y.value(), ends.z.value(), points[0].total())
  box_center_meets(xs, ys, x, y, limit.x - limit.z, limit.y - limit.z, limit.z * total)
  box_center_meets(ys, zs, y, z, limit.y - limit.x, limit.z - limit.x, limit.x * total)
  box_center_meets(zs, xs, z, x, limit.z - limit.y, limit.x - limit.y, limit.y * total)
}
