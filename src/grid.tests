import ./fixtures { FewSteps, whole_triangle }
import ./plain_geometry { Spot, mixes_at }

fn listed(area: Polygon, steps: Steps) -> List<Mix> {
  var mixes = List<Mix>()
  for row in rows_in(area, steps) {
    expect row.least <= row.most
    for groundwater in row.least..=row.most { mixes.push(row.mix(groundwater)) }
  }

  mixes
}

test "the whole triangle holds every mix in steps" {
  everything = Polygon.around(whole_triangle())
  expect listed(everything, 1) == whole_triangle()
  expect rows_in(everything, 10_000).sum(row => row.most - row.least + 1) == 50_015_001
}

test "a point or a segment may hold no mix in steps" {
  thirds = Polygon.around([Mix.of(1, 1, 1)])
  expect listed(thirds, 3) == thirds.corners and listed(thirds, 10_000).is_empty()

  level = Polygon.around([Mix.of(3, 3, 6), Mix.of(1, 5, 6)])
  expect listed(level, 4) == [Mix.of(1, 1, 2)] and listed(level, 2).is_empty()
}

test "the rows have just the mixes in steps that the area holds" (
  spots: [Spot; 5],
  steps: FewSteps,
) {
  area = Polygon.around(mixes_at(spots[..each(1..=5)]))
  var held = List<Mix>()
  for desalination in 0..=steps {
    for groundwater in 0..=steps - desalination {
      mix = Mix.of(steps - desalination - groundwater, groundwater, desalination)
      if area.contains(mix) { held.push(mix) }
    }
  }

  expect listed(area, steps) == held
}
