import random
import ./common_area { common_area }
import ./fixtures { proposed, whole_triangle }
import ./plain_geometry { Spot, mixes_at }
import ./shortening { shortened }
import ./spread { spread }

expect rounds_needed(Fraction.of(1, 1)) == 0
expect rounds_needed(Fraction.of(49, 100)) == 2
expect rounds_needed(Fraction.of(48, 100)) == 3
expect rounds_needed(Fraction.of(1, 100)) == 13

test "the middle of a point, a segment and the whole triangle" {
  expect simple_middle(Polygon.around([Mix.of(1, 10, 1000)])) == Mix.of(1, 10, 1000)
  expect simple_middle(Polygon.around(whole_triangle()[..2])) == Mix.of(1, 1, 0)
  expect simple_middle(Polygon.around(whole_triangle())) == Mix.of(1, 1, 1)
}

test "a roomy area gives whole percentages" {
  area = Polygon.around([Mix.of(997, 1, 3), Mix.of(5, 1009, 7), Mix.of(11, 13, 1013)])
  expect simple_middle(area) == Mix.of(34, 33, 33)
}

test "the middle is in the area, and central" (first: Spot, rest: List<Spot>) {
  area = Polygon.around(mixes_at(rest + [first]))
  for mix in [exact_middle(area.corners), simple_middle(area)] {
    expect area.contains(mix) and is_central(mix, area)
  }
}

test "the exact middle favors no source" (spots: [Spot; 5]) {
  turned = spots.map(spot => spot.mix().rotated())
  expect exact_middle(turned) == exact_middle(mixes_at(spots)).rotated()
}

fn random_mix(edit rng: random.Rng) -> Mix {
  Mix.of(rng.between(1, 1000), rng.between(1, 1000), rng.between(1, 1000))
}

// The most varied views that two liars allow: each node misses a different proposal in each round.
test "each round shrinks the spread, and the digits don't run away" {
  var rng = random.new(each(0..6))
  var honest = List.filled_by(7, _ => random_mix(edit rng))
  var held: List<List<Mix>> = honest.map(mix => [mix])
  for round in 0..13 {
    proposals = proposed(honest + [random_mix(edit rng), random_mix(edit rng)])
    next = List.filled_by(7, missed => {
      simple_middle(common_area(proposals.filter(proposal => proposal.author != missed), 2))
    })

    expect not spread(next).exceeds(spread(honest).mul(Fraction.of(7, 10)))
    expect next.all(mix => Polygon.around(honest).contains(mix))

    honest = List.filled_by(7, at => shortened(next[at], held[at], round))
    for at, mix in honest { held[at].push(mix) }
    expect honest.all(mix => mix.parts.sum().magnitude.bit_length() < 200)
  }
}
