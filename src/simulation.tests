import ./fraction { Fraction }
import ./middle { rounds_needed }
import ./plain_geometry { Spot, mixes_at }
import ./polygon { Polygon }
import ./spread { spread }

fn honest(mixes: [Mix]) -> List<Planner> { mixes.map(mix => Planner { mix }) }

fn four_planners() -> List<Planner> {
  honest([Mix.of(6, 3, 1), Mix.of(2, 6, 2), Mix.of(3, 2, 5), Mix.of(5, 1, 4)])
}

fn liar(lie: Lie) -> Planner { Planner { mix: Mix.of(0, 0, 1), lie } }

test "a council is refused if it's too small, or has more liars than stated" {
  expect Council(four_planners(), 1) fails :too_few_nodes
  expect Council([], 0) fails :too_few_nodes
  expect Council(four_planners() + [liar(:silent), liar(:forger)], 1) fails :too_many_liars
}

// Runs the council, checks the rules in NOTES.md at each round, and returns the last honest mixes.
fn checked_run(council: Council, tolerance: Fraction, delays: Delays, seed: Int) -> List<Mix> {
  (ids, rounds) = (council.honest_ids(), rounds_needed(tolerance))
  outcome = council.run(rounds, delays, seed)
  nodes = outcome.nodes
  var mixes = ids.map(id => council.planners[id].mix)
  supported = Polygon.around(mixes)
  for round in 0..rounds {
    moves = ids.map(id => nodes[id].moves[round])
    var heard = Map.of_pairs(List.filled_by(ids.size, at => (ids[at], mixes[at])))
    for move in moves {
      expect supported.contains(move.mix)
      for proposal in move.view {
        expect heard.get_or_insert(proposal.author, proposal.mix) == proposal.mix
      }

      for other in moves {
        expect move.view.count(proposal => other.view.has(proposal)) >= council.group.quorum()
        expect move.area.intersect(other.area) is not none
      }
    }

    middles = moves.map(move => move.middle)
    expect not spread(middles).exceeds(spread(mixes).mul(Fraction.of(69, 100)))
    for move in moves {
      expect not spread([move.mix, move.middle])
        .exceeds(Fraction.of(1, 1_000_000_000 << min(round, 30)))
    }

    mixes = moves.map(move => move.mix)
  }

  expect mixes == ids.map(id => nodes[id].mix)
  expect not spread(mixes).exceeds(tolerance)
  for steps in [3, 20] { check_plan(council, outcome, supported, Request { steps }) }

  // At the coarsest step any current mix is near enough to keep, even a liar's proposal.
  for planner in council.planners.filter(planner => planner.lie is not none) {
    check_plan(council, outcome, supported, Request { steps: 1, current: planner.mix })
  }

  check_plan(council, outcome, supported, Request { steps: 20, current: mixes[0] })
  mixes
}

fn check_plan(council: Council, outcome: Outcome, supported: Polygon, request: Request) {
  plan = council.adopted_plan(outcome, request)
  for id in council.honest_ids() { expect outcome.nodes[id].plan(request) == plan }
  expect supported.contains(plan.mix)
  expect plan.blends.any(blend => blend.portions.all(portion => {
    council.planners[portion.proposal.author] == Planner { mix: portion.proposal.mix }
  }))
}

// The first spots are the liars', and the seed shuffles the seats.
fn seated(spots: [Spot], lies: [Lie?], seed: Int) -> Council {
  var planners = List.filled_by(spots.size, at => Planner { mix: spots[at].mix() })
  for at, lie in lies { planners[at].lie = lie }
  var rng = random.new(seed)
  rng.shuffle(edit planners)
  Council(planners, lies.size)
}

test "the rules hold with one liar" (
  spots: [Spot; 6],
  lie: Lie?,
  delays: Delays,
  seed: Int,
  is_smallest: Bool,
) {
  set_time_limit(120s)
  council = seated(spots[..if is_smallest { 5 } else { 6 }], [lie], seed)
  _ = checked_run(council, Fraction.of(1, 10), delays, seed)
}

test "the rules hold with two liars" (
  spots: [Spot; 9],
  lies: [Lie?; 2],
  delays: Delays,
  seed: Int,
) {
  set_time_limit(120s)
  _ = checked_run(seated(spots, lies, seed), Fraction.of(1, 2), delays, seed)
}

test "every kind of liar on every network, to a millionth" {
  council = Council(four_planners() + [liar(each(Lie.all))], 1)
  _ = checked_run(council, Fraction.of(1, 1_000_000), each(Delays.all), 1)
}

test "a hostile network keeps the nodes apart for a while" {
  council = Council(four_planners() + [liar(:stubborn)], 1)
  expect any seed in 0..4 {
    spread(checked_run(council, Fraction.of(1, 10), :hostile, seed)).exceeds(Fraction.of(0, 1))
  }
}

// The rules hold whatever the liars and the network do, so no proof would notice if they did
// nothing.
test "each kind of liar acts its part in a run" {
  // What node 1 hears from the liar in each round. A two-faced one splits the echoes in the first.
  wish = Mix.of(0, 0, 1)
  cases: List<(Lie, List<Mix?>)> = [
    (:silent, [none, none, none]),
    (:stubborn, [wish, wish, wish]),
    (:two_faced, [none, wish, wish]),
  ]

  for (lie, heard) in cases {
    moves = Council(four_planners() + [liar(lie)], 1).run(3, :steady, 1).nodes[0].moves
    expect moves.map(move => move.view.first_where(proposal => proposal.author == 4)?.mix) == heard
  }

  // Five honest nodes send 300 messages a round, and a forger adds its own.
  expect Council(four_planners() + [liar(:forger)], 1).run(3, :steady, 1).messages > 900
}

test "each kind of network delays a run in its own way" {
  council = Council(four_planners() + [liar(:stubborn)], 1)
  expect council.run(1, :steady, 1).elapsed_ms == 40
  expect 1000 < council.run(1, :hostile, 1).elapsed_ms < 1050
  expect council.run(1, :jittery, 1).elapsed_ms > 1050
}

test "nodes that already agree can't be moved" (lie: Lie, delays: Delays, seed: Int) {
  agreed = List.filled(4, Mix.of(1, 2, 4))
  council = Council(honest(agreed) + [liar(lie)], 1)
  expect checked_run(council, Fraction.of(1, 2), delays, seed) == agreed
}

test "if no honest proposal uses desalination, no final mix does" (
  lie: Lie,
  delays: Delays,
  seed: Int,
) {
  planners = honest([Mix.of(1, 0, 0), Mix.of(0, 1, 0), Mix.of(1, 2, 0), Mix.of(6, 1, 0)])
  for mix in checked_run(Council(planners + [liar(lie)], 1), Fraction.of(1, 2), delays, seed) {
    expect mix.share(:desalination) == Fraction.of(0, 1)
  }
}

test "with no liar and one round, the order and the seed don't move the plan" (
  spots: [Spot; 5],
  delays: Delays,
  seed: Int,
) {
  (usual, shuffled) = (Council(honest(mixes_at(spots)), 1), seated(spots, [none], seed))
  expect shuffled.adopted_plan(shuffled.run(1, delays, seed), Request { steps: 50 }).mix
    == usual.adopted_plan(usual.run(1, :steady, 1), Request { steps: 50 }).mix
}

test "a lone node with no liars keeps its proposal" {
  mixes = [Mix.of(1, 2, 4)]
  expect checked_run(Council(honest(mixes), 0), Fraction.of(1, 100), each(Delays.all), 1) == mixes
}

test "a run that's cut short hasn't agreed, and the liar's node doesn't count" {
  council = Council(four_planners() + [liar(:stubborn)], 1)
  outcome = council.run(0, :steady, 1)
  expect council.has_agreed(outcome, Fraction.of(1, 2))
  expect not council.has_agreed(outcome, Fraction.of(499, 1000))
}
