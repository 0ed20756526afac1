import ./fixtures { at }
import ./plain_geometry { Spot, all_spots, depth, mixes_at }

test "repeats, inner points and points along a side aren't corners" {
  mixes = [at(4, 0), at(1, 1), at(0, 4), at(2, 2), at(0, 0), at(4, 0), at(0, 2)]
  expect Polygon.around(mixes).corners == [at(0, 0), at(4, 0), at(0, 4)]
}

test "a polygon can be a segment or a point" {
  expect Polygon.around([at(2, 2), at(3, 3), at(1, 1)]).corners == [at(1, 1), at(3, 3)]
  expect Polygon.around([at(2, 2), at(2, 2)]).corners == [at(2, 2)]
}

test "a mix can be within each share's range and still outside the polygon" {
  polygon = Polygon.around([Mix.of(4, 1, 1), Mix.of(1, 4, 1), Mix.of(3, 0, 3)])
  expect not polygon.contains(Mix.of(1, 2, 3))
}

test "a hair's width decides" {
  segment = Polygon.around([Mix.of(1, 0, 0), Mix.of(0, 1, 0)])
  expect segment.contains(Mix.of(1 << 55, 1, 0))
  expect not segment.contains(Mix.of(1 << 55, 1 << 55, 1))
}

test "a polygon holds just the points that no line parts from its mixes" (
  first: Spot,
  rest: List<Spot>,
) {
  spots = rest + [first]
  polygon = Polygon.around(mixes_at(spots))
  expect polygon == Polygon.around(mixes_at(spots.reversed()))
  for point in all_spots() {
    expect polygon.contains(point.mix()) == (depth(point, spots) > 0)
  }
}

test "clipping keeps just the points on the line or within it" (spots: [Spot; 4], ends: [Spot; 2]) {
  polygon = Polygon.around(mixes_at(spots[..each(1..=4)]))
  line = ends[0].mix().parts.cross(ends[1].mix().parts)
  clipped = polygon.clip(line)
  for mix in mixes_at(all_spots()) {
    is_held = clipped is some(part) and part.contains(mix)
    expect is_held == (polygon.contains(mix) and line.dot(mix.parts).sign() >= 0)
  }
}

fn common_corners(a: [Mix], b: [Mix]) -> List<Mix>? {
  Polygon.around(a).intersect(Polygon.around(b)).map(common => common.corners)
}

test "two triangles can meet in four corners, or six" {
  expect common_corners([at(0, 0), at(6, 0), at(0, 6)], [at(4, 4), at(4, 1), at(1, 4)])
    == [at(1, 4), at(4, 1), at(4, 2), at(2, 4)]
  expect common_corners([at(1, 1), at(7, 1), at(1, 7)], [at(5, 5), at(5, 0), at(0, 5)])
    == [at(1, 4), at(4, 1), at(5, 1), at(5, 3), at(3, 5), at(1, 5)]
}

test "segments cross, overlap or miss" {
  expect common_corners([at(0, 0), at(1, 1)], [at(0, 1), at(2, 0)]) == [Mix.of(1, 1, 16)]
  expect common_corners([at(0, 0), at(2, 2)], [at(1, 1), at(3, 3)]) == [at(1, 1), at(2, 2)]
  expect common_corners([at(0, 0), at(1, 1)], [at(2, 2), at(3, 3)]) is none
}

test "an intersection holds just the points that both polygons do" (a: [Spot; 3], b: [Spot; 4]) {
  (one, other) = (Polygon.around(mixes_at(a)), Polygon.around(mixes_at(b)))
  common = one.intersect(other)
  expect common == other.intersect(one)
  for point in all_spots() {
    is_held = common is some(polygon) and polygon.contains(point.mix())
    expect is_held == (depth(point, a) > 0 and depth(point, b) > 0)
  }
}
