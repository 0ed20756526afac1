import ./fixtures { whole_triangle }

fn Aim.shares(self) -> Text {
  [@parts.x, @parts.y, @parts.z].map(part => Fraction(part, @whole).percent()).join(" ")
}

test "the aim is each source's median, and needn't add up to one" {
  expect Aim.median_of([Mix.of(6, 3, 1), Mix.of(2, 6, 2), Mix.of(3, 2, 5)]).shares()
    == "30% 30% 20%"
  expect Aim.median_of(whole_triangle()).shares() == "0% 0% 0%"
  expect Aim.median_of([Mix.of(1, 1, 2)]).shares() == "25% 25% 50%"
}

test "an even number of mixes aims midway between the middle two" {
  mixes = [Mix.of(6, 3, 1), Mix.of(2, 6, 2), Mix.of(3, 2, 5), Mix.of(5, 1, 4)]
  expect Aim.median_of(mixes).shares() == "40% 25% 30%"
}

test "the gap is the largest in any share, above or below" {
  aim = Aim.median_of([Mix.of(5, 3, 2)])
  expect aim.gap(Mix.of(5, 3, 2)) == Fraction.of(0, 1)
  expect aim.gap(each(Mix.of(3, 4, 3), Mix.of(4, 5, 1), Mix.of(6, 4, 0))) == Fraction.of(1, 5)
}

test "the least gap wins, then less desalination, then less groundwater" {
  aim = Aim.median_of([Mix.of(1, 1, 1)])
  (winner, loser) = each(
    (Mix.of(3, 3, 4), Mix.of(1, 1, 0)),
    (Mix.of(0, 1, 0), Mix.of(0, 0, 1)),
    (Mix.of(1, 1, 0), Mix.of(1, 0, 1)),
    (Mix.of(1, 0, 0), Mix.of(0, 1, 0)),
  )
  expect aim.best_of([winner, loser]) == winner and aim.best_of([loser, winner]) == winner
}
