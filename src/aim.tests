import ./plain_geometry { Spot, mixes_at }

fn Aim.shares(self) -> Text {
  [@parts.x, @parts.y, @parts.z].map(part => Fraction(part, @whole).percent()).join(" ")
}

test "the aim is each source's median, and needn't add up to one" {
  expect Aim.median_of([Mix.of(6, 3, 1), Mix.of(2, 6, 2), Mix.of(3, 2, 5)]).shares()
    == "30% 30% 20%"
  expect Aim.median_of([Mix.of(1, 0, 0), Mix.of(0, 1, 0), Mix.of(0, 0, 1)]).shares() == "0% 0% 0%"
  expect Aim.median_of([Mix.of(1, 1, 2)]).shares() == "25% 25% 50%"
}

test "an even number of mixes aims midway between the middle two" {
  mixes = [Mix.of(6, 3, 1), Mix.of(2, 6, 2), Mix.of(3, 2, 5), Mix.of(5, 1, 4)]
  expect Aim.median_of(mixes).shares() == "40% 25% 30%"
}

test "the gap is the largest in any share, above or below" {
  aim = Aim.median_of([Mix.of(5, 3, 2)])
  expect aim.gap(Mix.of(5, 3, 2)) == Fraction.of(0, 1)
  expect aim.gap(each(Mix.of(3, 4, 3), Mix.of(4, 5, 1), Mix.of(6, 4, 0))) == Fraction.of(1, 5)
}

test "the least gap wins, then less desalination, then less groundwater" {
  aim = Aim.median_of([Mix.of(1, 1, 1)])
  (winner, loser) = each(
    (Mix.of(3, 3, 4), Mix.of(1, 1, 0)),
    (Mix.of(0, 1, 0), Mix.of(0, 0, 1)),
    (Mix.of(1, 1, 0), Mix.of(1, 0, 1)),
    (Mix.of(1, 0, 0), Mix.of(0, 1, 0)),
  )
  expect aim.nearest([winner, loser]) == winner and aim.nearest([loser, winner]) == winner
}

fn everything() -> Polygon {
  Polygon.around([Mix.of(1, 0, 0), Mix.of(0, 1, 0), Mix.of(0, 0, 1)])
}

test "a mix in steps is chosen even if a corner is nearer" {
  area = Polygon.around([Mix.of(1, 1, 1), Mix.of(1, 0, 0)])
  expect Aim.median_of([Mix.of(1, 1, 1)]).choose(area, 2) == Mix.of(1, 0, 0)
}

test "an area with no mix in steps gives its nearest corner, and never a point between" {
  area = Polygon.around([Mix.of(5, 3, 2), Mix.of(2, 6, 2)])
  expect Aim.median_of([Mix.of(3, 5, 2)]).choose(area, 4) == Mix.of(2, 6, 2)
}

test "when desalination has the largest gap, the least groundwater within that gap wins" {
  area = Polygon.around([Mix.of(1, 0, 1), Mix.of(0, 1, 1)])
  expect Aim.median_of([Mix.of(1, 3, 0)]).choose(area, 100) == Mix.of(25, 25, 50)
}

test "the finest step" {
  expect Aim.median_of([Mix.of(1, 1, 1)]).choose(everything(), 10_000) == Mix.of(3334, 3333, 3333)
}

type FewSteps = Int where 1 <= it <= 30

// Returns the three medians in 24ths.
fn plain_aim(spots: [Spot]) -> List<Int> {
  shares: List<List<Int>> = [
    spots.map(spot => Int(spot.x)),
    spots.map(spot => Int(spot.y)),
    spots.map(spot => 12 - spot.x - spot.y),
  ]

  shares.map(all => all.sorted()[all.size / 2] + all.sorted().reversed()[all.size / 2])
}

test "the choice is what trying every mix in steps would give" (
  corners: [Spot; 4],
  last: [Spot; 5],
  steps: FewSteps,
) {
  (area, heard) = (Polygon.around(mixes_at(corners[..each(2..=4)])), last[..each(3..=5)])
  aim = plain_aim(heard)
  var ranked = List<(Int, Int, Int)>()
  for z in 0..=steps {
    for y in 0..=steps - z {
      parts = [steps - y - z, y, z]
      gaps = List.filled_by(3, at => (24 * parts[at] - steps * aim[at]).abs())
      if area.contains(Mix.of(parts[0], y, z)) { ranked.push((gaps.sorted()[2], z, y)) }
    }
  }

  chosen = Aim.median_of(mixes_at(heard)).choose(area, steps)
  if ranked.min() is some((gap, z, y)) {
    expect chosen == Mix.of(steps - y - z, y, z)
    expect Aim.median_of(mixes_at(heard)).gap(chosen) == Fraction.of(gap, 24 * steps)
  } else {
    expect area.corners.has(chosen)
  }
}
