import ./fixtures { at, proposed, whole_triangle }
import ./mix { Source }
import ./plain_geometry { Spot, all_spots, depth, mixes_at }

fn Blend.authors(self) -> List<Int> { @portions.map(portion => Int(portion.proposal.author)) }

fn described(mix: Mix, mixes: [Mix], doubt: Size) -> List<Text> {
  blends_for(mix, proposed(mixes), doubt)
    .map(blend => blend.portions.map(part => "{part.weight} of {part.proposal.author}").join(" + "))
}

test "three corners blend into a mix, whichever way round they go" {
  var corners = whole_triangle()
  expect described(Mix.of(3, 2, 1), corners, 0) == ["1/2 of 0 + 1/3 of 1 + 1/6 of 2"]
  corners.swap(0, 1)
  expect described(Mix.of(3, 2, 1), corners, 0) == ["1/3 of 0 + 1/2 of 1 + 1/6 of 2"]
}

test "fewer nodes come before lower numbers" {
  mixes = [at(0, 0), at(6, 0), at(0, 6), at(3, 3), at(1, 1)]
  expect described(at(1, 1), mixes, 0) == ["1 of 4"]
  expect described(at(1, 1), mixes, 1) == ["1 of 4", "2/3 of 0 + 1/3 of 3"]
}

test "nodes with the same proposal each have their own blend" {
  expect described(at(1, 1), List.filled(7, at(1, 1)), 2) == ["1 of 0", "1 of 1", "1 of 2"]
}

test "a pair only blends into what's between them" {
  expect described(at(3, 3), [at(0, 0), at(1, 1), at(1, 1), at(4, 4)], 0) == ["1/4 of 0 + 3/4 of 3"]
}

fn Blend.check(self, mix: Mix) {
  var total = Fraction.of(0, 1)
  for portion in @portions {
    expect portion.weight.numerator.sign() > 0
    total = total.add(portion.weight)
  }

  expect total == Fraction.of(1, 1)
  for source in Source.all {
    var share = Fraction.of(0, 1)
    for portion in @portions {
      share = share.add(portion.weight.mul(portion.proposal.mix.share(source)))
    }

    expect share == mix.share(source)
  }
}

// Returns every set of the nodes, by size and then by their numbers.
fn subsets(size: Size) -> List<List<Int>> {
  var sets: List<List<Int>> = [[]]
  for id in 0..size { sets += sets.map(set => set + [Int(id)]) }
  sets.sorted_by(set => (set.size, copy set))
}

// The first set whose polygon holds the point can't spare a node, so all its weights are above 0.
fn plain_blends(point: Spot, spots: [Spot], doubt: Size) -> List<List<Int>> {
  sets = subsets(spots.size)
  holding = sets.filter(set => set.size <= 3 and depth(point, set.map(id => spots[id])) > 0)
  taken = sets
    .filter(omitted => omitted.size == doubt)
    .filter_map(omitted => holding.find_where(set => not set.any(id => omitted.has(id))))
  Set.of(taken).keys().sorted().map(position => holding[position])
}

test "the blends give the mix, and are the first that avoid each omitted set" (
  spots: [Spot; 8],
  pick: u8,
) {
  doubt = each(0..=2)
  backed = all_spots().filter(point => depth(point, spots) > doubt)
  if backed.is_empty() { return }

  point = backed[pick % backed.size]
  blends = blends_for(point.mix(), proposed(mixes_at(spots)), doubt)
  for blend in blends { blend.check(point.mix()) }
  expect blends.map(blend => blend.authors()) == plain_blends(point, spots, doubt)
}
