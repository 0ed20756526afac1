import ./fixtures { whole_triangle }
import ./plain_geometry { Spot, mixes_at }
import ./spread { spread }

// Returns a mix of some 40 digits, a hair's breadth from `mix` in the direction of `toward`.
fn beside(mix: Mix, toward: Mix) -> Mix {
  Mix.of_ratio(mix.parts.scale(Integer.from_int(7).pow(47)).add(toward.parts))
}

test "a short mix is left alone, and so is one that the node has held" {
  expect shortened(Mix.of(1, 10, 1 << 55), whole_triangle(), 0) == Mix.of(1, 10, 1 << 55)
  long = beside(Mix.of(1, 2, 3), Mix.of(1, 1, 1))
  expect shortened(long, whole_triangle() + [long], 0) == long
}

test "a long mix is shortened at the edges and corners of the whole triangle too" {
  mixes = whole_triangle() + [Mix.of(1, 2, 0), Mix.of(0, 1, 2), Mix.of(2, 0, 1)]
  middle = beside(each(mixes), each(mixes))
  expect shortened(middle, whole_triangle(), 0).parts.sum().decimal().size <= 20
}

test "a shortened mix is right beside the middle, and among the mixes that are known to be safe" (
  near: Spot,
  toward: Spot,
  first: Spot,
  rest: List<Spot>,
) {
  (middle, held) = (beside(near.mix(), toward.mix()), mixes_at(rest + [first]))
  for (round, allowed) in [(0, 1_000_000_000), (10, 1_024_000_000_000)] {
    mix = shortened(middle, held, round)
    expect Polygon.around(held + [middle]).contains(mix)
    expect not spread([mix, middle]).exceeds(Fraction.of(1, allowed))
  }
}
