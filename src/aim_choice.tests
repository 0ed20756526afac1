import ./fixtures { FewSteps, whole_triangle }
import ./plain_geometry { Spot, mixes_at }

test "a mix in steps is chosen if it's two steps worse than the nearest, but no more" {
  // Each segment ends at the aim, and only its other end is in tenths.
  (far, at_two_steps, past_it) = (Mix.of(50, 30, 20), Mix.of(30, 37, 33), Mix.of(299, 371, 330))
  expect Aim.median_of([at_two_steps]).choose(Polygon.around([far, at_two_steps]), 10) == far
  expect Aim.median_of([past_it]).choose(Polygon.around([far, past_it]), 10) == past_it
}

test "an area with no mix in steps gives its nearest mix, even between the corners" {
  area = Polygon.around([Mix.of(5, 3, 2), Mix.of(2, 6, 2)])
  expect Aim.median_of([Mix.of(3, 5, 2)]).choose(area, 4) == Mix.of(3, 5, 2)
  expect Aim.median_of([Mix.of(1, 7, 2)]).choose(area, 4) == Mix.of(2, 6, 2)
}

test "an aim that doesn't add up to one is missed by as much in each share" {
  area = Polygon.around([Mix.of(8, 1, 1), Mix.of(1, 8, 1), Mix.of(1, 1, 8)])
  expect Aim.median_of([Mix.of(6, 3, 1), Mix.of(2, 6, 2), Mix.of(3, 2, 5)]).choose(area, 1)
    == Mix.of(11, 11, 8)
  expect Aim.median_of([Mix.of(1, 1, 0), Mix.of(1, 0, 1), Mix.of(0, 1, 1)]).choose(area, 1)
    == Mix.of(1, 1, 1)
}

test "ties for the nearest mix go to less desalination, then less groundwater" {
  (one_end, other_end, aim, chosen) = each(
    (Mix.of(4, 6, 0), Mix.of(4, 0, 6), Mix.of(8, 1, 1), Mix.of(4, 5, 1)),
    (Mix.of(6, 0, 4), Mix.of(0, 6, 4), Mix.of(4, 6, 0), Mix.of(4, 2, 4)),
  )
  expect Aim.median_of([aim]).choose(Polygon.around([one_end, other_end]), 1) == chosen
}

test "when desalination has the largest gap, the least groundwater within that gap wins" {
  area = Polygon.around([Mix.of(1, 0, 1), Mix.of(0, 1, 1)])
  expect Aim.median_of([Mix.of(1, 3, 0)]).choose(area, 100) == Mix.of(25, 25, 50)
}

test "the finest step" {
  everything = Polygon.around(whole_triangle())
  expect Aim.median_of([Mix.of(1, 1, 1)]).choose(everything, 10_000) == Mix.of(3334, 3333, 3333)
}

// Returns the three medians in 24ths.
fn plain_aim(spots: [Spot]) -> List<Int> {
  shares: List<List<Int>> = [
    spots.map(spot => Int(spot.x)),
    spots.map(spot => Int(spot.y)),
    spots.map(spot => 12 - spot.x - spot.y),
  ]

  shares.map(all => all.sorted()[all.size / 2] + all.sorted().reversed()[all.size / 2])
}

// A mix as a ratio of plain Ints.
data Point { parts: List<Int> }

fn Point.mix(self) -> Mix { Mix.of(@parts[0], @parts[1], @parts[2]) }

// How far each share is above the aim and then below it, times 24 and the sum of the parts.
fn Point.misses(self, aim: [Int]) -> List<Int> {
  above = List.filled_by(3, at => 24 * @parts[at] - @parts.sum() * aim[at])
  above + above.map(miss => -miss)
}

fn Point.largest_miss(self, aim: [Int]) -> Int { @misses(aim).sorted()[5] }

fn Point.gap(self, aim: [Int]) -> Fraction { Fraction.of(@largest_miss(aim), 24 * @parts.sum()) }

// The numbers are small, so floats put their quotients in exactly the right order.
fn plain_best(points: [Point], area: Polygon, aim: [Int]) -> Point? {
  points.filter(point => area.contains(point.mix())).min_by(point => {
    total = F64(point.parts.sum())
    (F64(point.largest_miss(aim)) / total, F64(point.parts[2]) / total, F64(point.parts[1]) / total)
  })
}

fn points_in_steps(steps: Int) -> List<Point> {
  var points = List<Point>()
  for z in 0..=steps {
    for y in 0..=steps - z { points.push(Point { parts: [steps - y - z, y, z] }) }
  }

  points
}

// The nearest mix misses by the same in each share, or is a corner, or is between two corners at a
// place where two of its misses are equal.
fn possible_nearest(corners: [Spot], aim: [Int]) -> List<Point> {
  ends = corners.map(spot => Point { parts: [spot.x, spot.y, 12 - spot.x - spot.y] })
  var points = ends + [Point { parts: aim.map(share => 3 * share + 24 - aim.sum()) }]
  for later, a in ends {
    for b in ends[..later] {
      (at_a, at_b) = (a.misses(aim), b.misses(aim))
      for one in 0..6 {
        for other in 0..6 {
          (lead, lag) = (at_a[one] - at_a[other], at_b[other] - at_b[one])
          if lead > 0 and lag > 0 {
            parts = List.filled_by(3, at => lag * a.parts[at] + lead * b.parts[at])
            points.push(Point { parts })
          }
        }
      }
    }
  }

  points
}

test "the choice is what trying every mix in steps, and each that could be nearest, would give" (
  spots: [Spot; 4],
  last: [Spot; 5],
  steps: FewSteps,
) {
  (corners, heard) = (spots[..each(1..=4)], last[..each(3..=5)])
  (area, aim, wanted) =
    (Polygon.around(mixes_at(corners)), Aim.median_of(mixes_at(heard)), plain_aim(heard))
  nearest = plain_best(possible_nearest(corners, wanted), area, wanted) else panic("a corner")
  in_steps = plain_best(points_in_steps(steps), area, wanted)
  expect aim.least_gap(area) == nearest.gap(wanted)
  expect aim.nearest_mix(area, nearest.gap(wanted)) == nearest.mix()
  expect aim.best_in_steps(area, steps) == in_steps.map(point => point.mix())

  allowed = nearest.gap(wanted).add(Fraction.of(2, steps))
  chosen = if in_steps is some(point) and not point.gap(wanted).exceeds(allowed) {
    point
  } else {
    nearest
  }

  expect aim.choose(area, steps) == chosen.mix() and aim.gap(chosen.mix()) == chosen.gap(wanted)
}
