import ./fixtures { group_of_five }

fn proposal_of(author: NodeId) -> Proposal { Proposal { author, mix: Mix.of(author, 1, 1) } }

fn all_but(missing: NodeId) -> Statement { :report(List.filled_by(5, author => author != missing)) }

// Has the exchange accept these authors' proposals, and returns the reports that it sends.
fn Exchange.accept(edit self, authors: [NodeId]) -> List<Statement> {
  var replies = List<Statement>()
  for author in authors {
    for sender in 0..3 {
      replies += @hear(sender, :relay(:ready, proposal_of(author)))
    }
  }

  replies.filter(reply => reply is :report(_))
}

test "a node reports its first quorum, once" {
  var exchange = Exchange(group_of_five())
  expect exchange.accept([4, 0, 1]).is_empty()
  expect exchange.accept([3]) == [all_but(2)]
  expect exchange.accept([2]).is_empty()
}

test "a report only counts once all that it lists has been accepted" {
  var exchange = Exchange(group_of_five())
  _ = exchange.accept([0, 1, 2, 3])
  for sender in 0..3 { _ = exchange.hear(sender, all_but(4)) }
  _ = exchange.hear(3, all_but(0))
  expect exchange.view() is none

  _ = exchange.accept([4])
  expect exchange.view() == List.filled_by(5, author => proposal_of(author))
}

test "a node doesn't wait for a silent one" {
  var exchange = Exchange(group_of_five())
  _ = exchange.accept([0, 1, 3, 4])
  for sender in [0, 1, 3, 4] { _ = exchange.hear(sender, all_but(2)) }
  expect exchange.view() == [proposal_of(0), proposal_of(1), proposal_of(3), proposal_of(4)]
}

test "a repeated, short or misshapen report makes no witness" {
  var exchange = Exchange(group_of_five())
  _ = exchange.accept([0, 1, 2, 3, 4])
  for sender in [0, 1, 2, 2] { _ = exchange.hear(sender, all_but(4)) }
  _ = exchange.hear(4, :report([true, true, true, false, false]))
  _ = exchange.hear(4, :report(List.filled(each(0, 4, 6), true)))
  expect exchange.view() is none
}

test "a proposal from outside the group is ignored" {
  var exchange = Exchange(group_of_five())
  for sender in 0..5 {
    expect exchange.hear(sender, :relay(:ready, proposal_of(5))).is_empty()
  }
}
