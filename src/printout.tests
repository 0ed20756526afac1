import ./fixtures { FewSteps, proposed }
import ./plain_geometry { Spot, all_spots, depth }
import ./plan { Request }

// Returns the labels and the polygons of the rows that omit someone. Only the view matters to them.
fn without_rows(view: [Proposal], liars: Size) -> List<Text> {
  move = Move { view: copy view, area: polygon_of(view), middle: view[0].mix, mix: view[0].mix }
  move_rows(move, liars, :fractions).filter(line => line.contains("without"))
}

test "with two liars, a row omits each pair of the nodes that were heard" {
  view = [
    Proposal { author: 0, mix: Mix.of(1, 0, 0) },
    Proposal { author: 2, mix: Mix.of(0, 1, 0) },
    Proposal { author: 3, mix: Mix.of(0, 0, 1) },
    Proposal { author: 8, mix: Mix.of(1, 0, 0) },
  ]

  expect without_rows(view, 2) == [
    "  without 1,3     (0, 0, 1) (1, 0, 0)",
    "  without 1,4     (0, 1, 0) (1, 0, 0)",
    "  without 1,9     (0, 0, 1) (0, 1, 0)",
    "  without 3,4     (1, 0, 0)",
    "  without 3,9     (0, 0, 1) (1, 0, 0)",
    "  without 4,9     (0, 1, 0) (1, 0, 0)",
  ]
}

test "there's one row for each set of possible liars" {
  (heard, liars, sets) = each((3, 0, 0), (4, 1, 4), (7, 2, 21), (10, 3, 120))
  rows = without_rows(proposed(List.filled(heard, Mix.of(1, 1, 1))), liars)
  expect rows.size == sets and Set.of(rows).size == sets
}

test "a change is the plan less the current mix, or none" {
  (current, adopted) = (Mix.of(2, 1, 3), Mix.of(3, 1, 2))
  expect Notation.percentages.change(current, adopted) == "(~+16.67%, 0%, ~-16.67%)"
  expect Notation.fractions.change(current, adopted) == "(+1/6, 0, -1/6)"
  expect each(Notation.all).change(current, current) == "none"
}

// The spots are often on the area's edge, and may be near the plan or far from it.
test "a current mix is marked just when it isn't backed, and is otherwise kept if it's near" (
  spots: [Spot; 5],
  steps: FewSteps,
  notation: Notation,
) {
  (record, liars) = (spots.map(spot => some(spot.mix())), each(0, 1))
  usual = Plan(record, record, liars, Request { steps }).mix
  for spot in all_spots() {
    (current, is_backed) = (spot.mix(), depth(spot, spots) > liars)
    printed = adoption(Plan(record, record, liars, Request { steps, current }), notation)
    mark = if is_backed { "" } else { "  not backed" }
    expect printed.contains("\n  current         {notation.mix(current)}{mark}\n")

    is_near = not spread([current, usual]).exceeds(Fraction.of(1, steps))
    expect printed.contains("\n  change          none\n") == (is_backed and is_near)
  }
}
