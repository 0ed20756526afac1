import ./plain_geometry { Spot, all_spots, depth, mixes_at }

fn at(x: Size, y: Size) -> Mix { Mix.of(x, y, 12 - x - y) }

test "repeats, inner points and points along a side aren't corners" {
  mixes = [at(4, 0), at(1, 1), at(0, 4), at(2, 2), at(0, 0), at(4, 0), at(0, 2)]
  expect Polygon.around(mixes).corners == [at(0, 0), at(4, 0), at(0, 4)]
}

test "a polygon can be a segment or a point" {
  expect Polygon.around([at(2, 2), at(3, 3), at(1, 1)]).corners == [at(1, 1), at(3, 3)]
  expect Polygon.around([at(2, 2), at(2, 2)]).corners == [at(2, 2)]
}

test "a mix can be within each share's range and still outside the polygon" {
  plans = Polygon.around([Mix.of(4, 1, 1), Mix.of(1, 4, 1), Mix.of(3, 0, 3)])
  expect not plans.contains(Mix.of(1, 2, 3))
}

test "a hair's width decides" {
  segment = Polygon.around([Mix.of(1, 0, 0), Mix.of(0, 1, 0)])
  expect segment.contains(Mix.of(1 << 55, 1, 0))
  expect not segment.contains(Mix.of(1 << 55, 1 << 55, 1))
}

test "a polygon holds just the points that no line parts from its mixes" (
  first: Spot,
  rest: List<Spot>,
) {
  spots = rest + [first]
  polygon = Polygon.around(mixes_at(spots))
  expect polygon == Polygon.around(mixes_at(spots.reversed()))
  for point in all_spots() {
    expect polygon.contains(point.mix()) == (depth(point, spots) > 0)
  }
}
