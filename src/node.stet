// The rules that an honest planning node follows. It knows nothing of time or of the network: it's
// given one message at a time, with its true sender, and returns those to send to every node,
// itself included.
import ./exchange { Exchange, Statement }
import ./group { Group, NodeId }
import ./middle { simple_middle }
import ./mix { Mix }
import ./pact { Pact }
import ./polygon { Polygon }
import ./safe_area { Proposal, breaking, safe_area }
import ./vector { Limit }

// Rounds count from 0.
pub data Message { round: Size, statement: Statement }

// What a node saw in one round, and where it moved.
pub data Move { view: List<Proposal>, area: Polygon, mix: Mix }

pub type Node {
  id: NodeId,
  pub readonly group: Group,
  // One for every round. A node helps with the rounds that it has finished or not yet reached too,
  // since slower or faster nodes may need its votes.
  exchanges: List<Exchange>,
  pub readonly mix: Mix,
  pub readonly moves: List<Move> = [],
}
  claim every exchange in @exchanges { exchange.group == @group }

// Its mix meets the limit, and so did its mix after each round.
pub spec fn Node.has_met(self, limit: Limit) -> Bool {
  @mix.meets(limit) and every move in @moves { move.mix.meets(limit) }
}

pub spec fn Node.keeps(self, pact: Pact) -> Bool {
  @has_met(pact.limit) and every exchange in @exchanges { exchange.keeps(pact) }
}

pub spec fn all_keep(messages: [Message], pact: Pact) -> Bool {
  every message in messages { message.statement.keeps(pact) }
}

pub fn Node.new(id: NodeId, group: Group, rounds: Size, mix: Mix) -> Node {
  require id < group.size
  claim result.group == group
  claim every pact: Pact {
    if mix.meets(pact.limit) { result.keeps(pact) }
  }

  Node { id, group, exchanges: List.filled(rounds, Exchange(group)), mix }
}

pub fn Node.is_finished(self) -> Bool { @moves.size == @exchanges.size }

// Returns the message that opens the node's current round, unless it has finished.
pub fn Node.propose(self) -> List<Message> {
  claim every pact: Pact {
    if @mix.meets(pact.limit) { all_keep(result, pact) }
  }

  if @is_finished() { return [] }
  [Message { round: @moves.size, statement: :relay(:propose, Proposal { author: @id, mix: @mix }) }]
}

pub fn Node.receive(edit self, sender: NodeId, message: Message) -> List<Message> {
  require sender < @group.size
  claim @group == old @group

  // Nothing that a liar sends, at any time, makes the node break a pact.
  claim every pact: Pact {
    if pact.fits(@group)
        and (old self).keeps(pact)
        and (not pact.trusts(sender) or message.statement.keeps(pact)) {
      @keeps(pact) and all_keep(result, pact)
    }
  }

  round = message.round
  if round >= @exchanges.size { return [] }

  statements = @exchanges[round].hear(sender, message.statement)
  var replies = statements.map(statement => Message { round, statement })

  // Later rounds may be complete already, if this node has fallen behind.
  while not @is_finished() and @exchanges[@moves.size].view() is some(view) {
    @move(view)
    replies += @propose()
  }

  replies
}

fn Node.move(edit self, view: [Proposal]) {
  claim @group == old @group and @exchanges == old @exchanges
  claim every limit: Limit {
    if (old self).has_met(limit) and breaking(view, limit) <= @group.liars { @has_met(limit) }
  }

  area = safe_area(view, @group.liars)
  @mix = simple_middle(area)
  @moves.push(Move { view: copy view, area, mix: @mix })
}
