fn first_of_five(rounds: Size) -> Node {
  Node(0, Group.of(5, 1) else panic("five nodes allow one liar"), rounds, Mix.of(1, 0, 0))
}

fn opening(round: Size, mix: Mix) -> Message {
  Message { round, statement: :relay(:propose, Proposal { author: 0, mix }) }
}

// Gives the node all that it needs for a round, and returns the proposals that it makes.
fn Node.play(edit self, round: Size, mixes: [Mix]) -> List<Message> {
  var replies = List<Message>()
  for sender in 1..5 {
    for author, mix in mixes {
      statement = Statement.relay(:ready, Proposal { author, mix })
      replies += @receive(sender, Message { round, statement })
    }

    replies += @receive(sender, Message { round, statement: :report(List.filled(5, true)) })
  }

  replies.filter(reply => reply.statement is :relay(:propose, _))
}

fn two_camps_and_an_outlier() -> List<Mix> {
  [Mix.of(1, 0, 0), Mix.of(1, 0, 0), Mix.of(0, 1, 0), Mix.of(0, 1, 0), Mix.of(0, 0, 1)]
}

test "a node moves to the middle of its safe area, and proposes that next" {
  var node = first_of_five(2)
  expect node.propose() == [opening(0, Mix.of(1, 0, 0))]
  expect node.play(0, two_camps_and_an_outlier()) == [opening(1, Mix.of(1, 1, 0))]
  expect node.mix == Mix.of(1, 1, 0) and not node.is_finished()
}

test "a node that has fallen behind catches up" {
  var node = first_of_five(2)
  expect node.play(1, List.filled(5, Mix.of(2, 1, 0))).is_empty()
  expect node.play(0, two_camps_and_an_outlier()) == [opening(1, Mix.of(1, 1, 0))]
  expect node.mix == Mix.of(2, 1, 0) and node.is_finished()
}

test "a finished node still helps the others" {
  var node = first_of_five(1)
  _ = node.play(0, two_camps_and_an_outlier())
  late = Proposal { author: 4, mix: Mix.of(0, 0, 1) }
  expect node.is_finished()
  expect node.receive(4, Message { round: 0, statement: :relay(:propose, late) })
    == [Message { round: 0, statement: :relay(:echo, late) }]
}

test "a round past the last is ignored" {
  var node = first_of_five(1)
  expect node.receive(0, opening(1, Mix.of(1, 1, 1))).is_empty()
}
