// The rules that an honest planning node follows. It knows nothing of time or of the network: it's
// given one message at a time, with its true sender, and returns those to send to every node,
// itself included.
import ./exchange { Exchange, Statement }
import ./group { Group, NodeId }
import ./middle { simple_middle }
import ./mix { Mix }
import ./polygon { Polygon }
import ./safe_area { Proposal, safe_area }

// Rounds count from 0.
pub data Message { round: Size, statement: Statement }

// What a node saw in one round, and where it moved.
pub data Move { view: List<Proposal>, area: Polygon, mix: Mix }

pub type Node {
  id: NodeId,
  group: Group,
  // One for every round. A node helps with the rounds that it has finished or not yet reached too,
  // since slower or faster nodes may need its votes.
  exchanges: List<Exchange>,
  pub readonly mix: Mix,
  pub readonly moves: List<Move> = [],
}

pub fn Node.new(id: NodeId, group: Group, rounds: Size, mix: Mix) -> Node {
  require id < group.size

  Node { id, group, exchanges: List.filled(rounds, Exchange(group)), mix }
}

pub fn Node.is_finished(self) -> Bool { @moves.size == @exchanges.size }

// Returns the message that opens the node's current round, unless it has finished.
pub fn Node.propose(self) -> List<Message> {
  if @is_finished() { return [] }
  [Message { round: @moves.size, statement: :relay(:propose, Proposal { author: @id, mix: @mix }) }]
}

pub fn Node.receive(edit self, sender: NodeId, message: Message) -> List<Message> {
  require sender < @group.size

  round = message.round
  if round >= @exchanges.size { return [] }

  statements = @exchanges[round].hear(sender, message.statement)
  var replies = statements.map(statement => Message { round, statement })

  // Later rounds may be complete already, if this node has fallen behind.
  while not @is_finished() and @exchanges[@moves.size].view() is some(view) {
    @move(view)
    replies += @propose()
  }

  replies
}

fn Node.move(edit self, view: [Proposal]) {
  area = safe_area(view, @group.liars)
  @mix = simple_middle(area)
  @moves.push(Move { view: copy view, area, mix: @mix })
}
