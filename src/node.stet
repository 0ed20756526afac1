// The rules that an honest planning node follows. It knows nothing of time or of the network: it's
// given one message at a time, with its true sender, and returns those to send to every node,
// itself included.
import ./common_area { Proposal, breaking, common_area }
import ./exchange { Exchange, Statement }
import ./group { Group, NodeId }
import ./middle { is_central_among, simple_middle }
import ./mix { Mix, Source, all_meet }
import ./pact { Pact }
import ./plan { Plan, Record, Request }
import ./polygon { Polygon }
import ./shortening { is_within_leeway, shortened }
import ./vector { Limit }

// Rounds count from 0.
pub data Message { round: Size, statement: Statement }

// What a node saw in one round, and where it moved. That's the middle unless it had to be
// shortened.
pub data Move { view: List<Proposal>, area: Polygon, middle: Mix, mix: Mix }

pub spec fn Move.follows_rules(self, group: Group) -> Bool {
  (every limit: Limit {
    if breaking(@view, limit) <= group.liars { all_meet(@area.corners, limit) }
  }) and every source: Source { is_central_among(@middle, @area.corners, source) }
}

pub type Node {
  pub readonly id: NodeId,
  pub readonly group: Group,
  // One for every round. A node helps with the rounds that it has finished or not yet reached too,
  // since slower or faster nodes may need its votes.
  pub readonly exchanges: List<Exchange>,
  pub readonly start: Mix,
  pub readonly mix: Mix,
  pub readonly moves: List<Move> = [],
}
  claim every exchange in @exchanges { exchange.group == @group }
  claim @id < @group.size and @moves.size <= @exchanges.size
  claim @mix == if @moves.size == 0 { @start } else { @moves[@moves.size - 1].mix }
  claim every round, move in @moves { @exchanges[round].supports(move.view) }
  claim every move in @moves { move.follows_rules(@group) }
  claim every round, move in @moves { is_within_leeway(move.mix, move.middle, round) }

// The mix that it takes into that round, if it has got so far.
pub spec fn Node.mix_after(self, rounds: Int) -> Mix? {
  if rounds == 0 { return @start }
  if 0 < rounds <= @moves.size { @moves[rounds - 1].mix } else { none }
}

pub spec fn Node.accepted(self, round: Int, author: Int) -> Mix? {
  (try (try @exchanges.get(round)).broadcasts.get(author)).accepted
}

// These three mean what they do for a Broadcast.
pub spec fn Node.has_said(self, message: Message) -> Bool {
  if message.round >= @exchanges.size { return false }
  if message.statement is :relay(:propose, proposal) {
    return proposal.author == @id and @mix_after(message.round) == proposal.mix
  }

  @exchanges[message.round].has_said(message.statement)
}

pub spec fn Node.has_noted(self, sender: Int, message: Message) -> Bool {
  message.round < @exchanges.size and @exchanges[message.round].has_noted(sender, message.statement)
}

pub spec fn Node.awaits(self, sender: Int, message: Message) -> Bool {
  message.round < @exchanges.size and @exchanges[message.round].awaits(sender, message.statement)
}

pub spec fn Node.has_echo_quorum(self, round: Int, proposal: Proposal) -> Bool {
  0 <= round < @exchanges.size and @exchanges[round].has_echo_quorum(proposal)
}

// It has moved in every round that it can.
pub spec fn Node.is_up_to_date(self) -> Bool {
  @moves.size == @exchanges.size or not @exchanges[@moves.size].has_witnesses()
}

pub spec fn Node.is_blank(self) -> Bool {
  @moves.size == 0 and every exchange in @exchanges { exchange.is_blank() }
}

// It has dealt with that message and replied. It has noted and said nothing else, and takes nothing
// back.
pub spec fn Node.has_heard(
  self,
  before: Node,
  sender: Int,
  message: Message,
  replies: [Message],
) -> Bool {
  not @awaits(sender, message)
    and (every said: Message {
      @has_said(said) == (before.has_said(said) or replies.has(said))
    })
    and (every voter: Int {
      every other: Message {
        if @has_noted(voter, other) {
          before.has_noted(voter, other) or (voter == sender and other == message)
        }
      }
    })
    and (every voter: Int {
      every other: Message {
        if @awaits(voter, other) { before.awaits(voter, other) }
      }
    })
    and (every round: Int {
      every proposal: Proposal {
        if before.has_echo_quorum(round, proposal) { @has_echo_quorum(round, proposal) }
      }
    })
}

// Its mix meets the limit, and so did its mix at the start and after each round.
pub spec fn Node.has_met(self, limit: Limit) -> Bool {
  @start.meets(limit) and @mix.meets(limit) and every move in @moves { move.mix.meets(limit) }
}

pub spec fn Node.keeps(self, pact: Pact) -> Bool {
  @has_met(pact.limit) and every exchange in @exchanges { exchange.keeps(pact) }
}

pub spec fn all_keep(messages: [Message], pact: Pact) -> Bool {
  every message in messages { message.statement.keeps(pact) }
}

pub fn Node.new(id: NodeId, group: Group, rounds: Size, mix: Mix) -> Node {
  require id < group.size
  claim result.id == id and result.group == group and result.exchanges.size == rounds
  claim result.start == mix and result.is_blank() and result.is_up_to_date()
  claim every pact: Pact {
    if mix.meets(pact.limit) { result.keeps(pact) }
  }

  Node { id, group, exchanges: List.filled(rounds, Exchange(group)), start: mix, mix }
}

pub fn Node.is_finished(self) -> Bool { @moves.size == @exchanges.size }

// Returns the message that opens the node's current round, unless it has finished.
pub fn Node.propose(self) -> List<Message> {
  claim every pact: Pact {
    if @mix.meets(pact.limit) { all_keep(result, pact) }
  }

  claim every said: Message {
    result.has(said)
      == (@has_said(said) and said.round == @moves.size and said.statement is :relay(:propose, _))
  }

  if @is_finished() { return [] }
  [Message { round: @moves.size, statement: :relay(:propose, Proposal { author: @id, mix: @mix }) }]
}

pub fn Node.receive(edit self, sender: NodeId, message: Message) -> List<Message> {
  require sender < @group.size
  claim @id == old @id and @group == old @group and @start == old @start
  claim @exchanges.size == old @exchanges.size
  claim @has_heard(old self, sender, message, result)
  claim if (old self).is_up_to_date() { @is_up_to_date() }

  // Nothing that a liar sends, at any time, makes the node break a pact.
  claim every pact: Pact {
    if pact.fits(@group)
        and (old self).keeps(pact)
        and (not pact.is_honest(sender) or message.statement.keeps(pact)) {
      @keeps(pact) and all_keep(result, pact)
    }
  }

  round = message.round
  if round >= @exchanges.size { return [] }

  statements = @exchanges[round].hear(sender, message.statement)
  var replies = statements.map(statement => Message { round, statement })

  // Later rounds may be complete already, if this node has fallen behind.
  while not @is_finished() and @exchanges[@moves.size].view() is some(view) {
    invariant every said: Message {
      @has_said(said) == ((old self).has_said(said) or replies.has(said))
    }

    @move(view)
    replies += @propose()
  }

  replies
}

fn Node.move(edit self, view: [Proposal]) {
  require @moves.size < @exchanges.size
  proved require @exchanges[@moves.size].supports(view)
  claim @id == old @id
    and @group == old @group
    and @start == old @start
    and @exchanges == old @exchanges
  claim @moves.size == old @moves.size + 1 and @moves[..old @moves.size] == old @moves
  claim every limit: Limit {
    if (old self).has_met(limit) and breaking(view, limit) <= @group.liars { @has_met(limit) }
  }

  area = common_area(view, @group.liars)
  middle = simple_middle(area)
  @mix = shortened(middle, @moves.map(move => move.mix) + [@start], @moves.size)
  @moves.push(Move { view: copy view, area, middle, mix: @mix })
}

// Only call this once the network is quiet. Until then, other nodes may have accepted more.
pub fn Node.plan(self, request: Request) -> Plan {
  require @exchanges.size > 0

  Plan(@record(0), @record(@exchanges.size - 1), @group.liars, request)
}

pub fn Node.record(self, round: Size) -> Record {
  require round < @exchanges.size
  claim result.size == @group.size
  claim every author, accepted in result { accepted == @accepted(round, author) }

  @exchanges[round].broadcasts.map(broadcast => broadcast.accepted)
}
