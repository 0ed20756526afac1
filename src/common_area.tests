import ./fixtures { proposed, square }
import ./plain_geometry { Spot, all_spots, depth, mixes_at }

test "each set of possible liars is omitted once" {
  proposals = proposed(List.filled(4, Mix.of(1, 1, 1)))
  expect omitting(proposals, 2).map(kept => kept.map(proposal => proposal.author).sum())
    == [5, 4, 3, 3, 2, 1]
  expect omitting(proposals, 0) == [proposals]
}

test "the corners of a square leave only its middle" {
  expect common_area(proposed(square()), 1).corners == [Mix.of(1, 1, 2)]
}

test "a lone outlier has no pull" {
  (low, high) = (Mix.of(5, 4, 1), Mix.of(7, 2, 1))
  expect common_area(proposed([low, high, Mix.of(0, 0, 1), low, high]), 1).corners == [low, high]
}

fn check_against_depth(spots: [Spot], liars: Size) {
  area = common_area(proposed(mixes_at(spots)), liars)
  for point in all_spots() {
    expect area.contains(point.mix()) == (depth(point, spots) > liars)
  }
}

test "the common area is what one liar can't account for" (spots: [Spot; 6]) {
  check_against_depth(spots[..each(4..=6)], 1)
}

test "the common area is what two liars can't account for" (spots: [Spot; 9]) {
  check_against_depth(spots[..each(7..=9)], 2)
}

// The proof that the nodes converge rests on this.
test "two views that share 3f + 1 proposals have common areas that meet" (spots: [Spot; 11]) {
  liars = each(0..=2)
  proposals = proposed(mixes_at(spots))
  for extra in 1..=2 {
    first = common_area(proposals[..3 * liars + 1 + extra], liars)
    second = common_area(proposals[extra..3 * liars + 1 + 2 * extra], liars)
    expect first.intersect(second) is not none
  }
}
