import big { Integer }
import random
import ./fixtures { group_of_five }
import ./fraction { Fraction }
import ./plain_geometry { Spot }
import ./vector { Vector }

fn first_of_five(rounds: Size) -> Node { Node(0, group_of_five(), rounds, Mix.of(1, 0, 0)) }

fn opening(round: Size, mix: Mix) -> Message {
  Message { round, statement: :relay(:propose, Proposal { author: 0, mix }) }
}

// Gives the node all that it needs for a round, and returns the proposals that it makes.
fn Node.play(edit self, round: Size, mixes: [Mix]) -> List<Message> {
  heard = List.filled_by(5, author => author < mixes.size)
  var replies = List<Message>()
  for sender in 1..5 {
    for author, mix in mixes {
      statement = Statement.relay(:ready, Proposal { author, mix })
      replies += @receive(sender, Message { round, statement })
    }

    replies += @receive(sender, Message { round, statement: :report(heard) })
  }

  replies.filter(reply => reply.statement is :relay(:propose, _))
}

fn two_camps_and_an_outlier() -> List<Mix> {
  [Mix.of(1, 0, 0), Mix.of(1, 0, 0), Mix.of(0, 1, 0), Mix.of(0, 1, 0), Mix.of(0, 0, 1)]
}

test "a node moves to the middle of its common area, and proposes that next" {
  var node = first_of_five(2)
  expect node.propose() == [opening(0, Mix.of(1, 0, 0))]
  expect node.play(0, two_camps_and_an_outlier()) == [opening(1, Mix.of(1, 1, 0))]
  expect node.mix == Mix.of(1, 1, 0) and not node.is_finished()
}

test "a node that has fallen behind catches up" {
  var node = first_of_five(2)
  expect node.play(1, List.filled(5, Mix.of(2, 1, 0))).is_empty()
  expect node.play(0, two_camps_and_an_outlier()) == [opening(1, Mix.of(1, 1, 0))]
  expect node.mix == Mix.of(2, 1, 0) and node.is_finished()
}

test "a finished node still helps the others" {
  var node = first_of_five(1)
  _ = node.play(0, two_camps_and_an_outlier())
  late = Proposal { author: 4, mix: Mix.of(0, 0, 1) }
  expect node.is_finished()
  expect node.receive(4, Message { round: 0, statement: :relay(:propose, late) })
    == [Message { round: 0, statement: :relay(:echo, late) }]
}

test "the plan counts a proposal that's accepted after the node has moved on" {
  var node = first_of_five(1)
  _ = node.play(0, two_camps_and_an_outlier()[..4])
  expect node.is_finished() and node.plan(Request { steps: 2 }).missing == [4]

  late = Statement.relay(:ready, Proposal { author: 4, mix: Mix.of(0, 0, 1) })
  for sender in 1..4 {
    _ = node.receive(sender, Message { round: 0, statement: late })
  }

  plan = node.plan(Request { steps: 2 })
  expect plan.missing.is_empty() and plan.proposals.size == 5
  expect plan.gap == Fraction.of(1, 2)
}

test "a round past the last is ignored" {
  var node = first_of_five(1)
  expect node.receive(0, opening(1, Mix.of(1, 1, 1))).is_empty()
}

// Returns a number of about 100 digits, in rough proportion to `size`.
fn long_number(size: Int, edit rng: random.Rng) -> Integer {
  var number = Integer.from_int(size * 100)
  for _ in 0..11 {
    number = number.mul_int(1_000_000_000).add_int(rng.below(1_000_000_000))
  }

  number
}

fn long_mix_near(spot: Spot, is_flat: Bool, edit rng: random.Rng) -> Mix {
  (x, z) = (long_number(spot.x, edit rng), long_number(12 - spot.x - spot.y, edit rng))
  Mix.of_ratio(Vector { x, y: if is_flat { x } else { long_number(spot.y, edit rng) }, z })
}

// If a node passed on the length of what it heard, the digits could compound from round to round.
// It may have to on its first two moves, which can each take it off the point or the line that it
// knows to be safe. In a flat run, all the mixes are in line.
test "a node's mix stays short, however long the proposals are" (
  rounds: [[Spot; 5]; 6],
  is_flat: Bool,
  seed: Int,
) {
  var rng = random.new(seed)
  var node = Node(0, group_of_five(), rounds.size, Mix.of(1, 1, 1))
  for round, spots in rounds {
    heard = spots[..rng.between(4, 5)]
    _ = node.play(round, heard.map(spot => long_mix_near(spot, is_flat, edit rng)))
    expect node.moves.size == round + 1
    if round >= 2 { expect node.mix.parts.sum().decimal().size < 50 }
  }
}
