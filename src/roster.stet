// How what the honest nodes have said, what they've noted and what's in flight fit together, all
// through a run. Nothing here runs, and a liar's node may be in any state.
import ./broadcast { ready_has_cause }
import ./common_area { Proposal }
import ./group { Group }
import ./honesty { are_allowed, is_honest }
import ./network { Network, Packet }
import ./node { Message, Node }

// The nodes of one run, and which of them lie.
pub spec data Roster { nodes: List<Node>, is_liar: List<Bool>, group: Group, rounds: Int }

// The bound only makes `@nodes[id]` safe to write. A seated roster has a node for every id.
pub spec fn Roster.is_honest(self, id: Int) -> Bool { is_honest(@is_liar, id) and id < @nodes.size }

pub spec fn Roster.is_seated(self) -> Bool {
  are_allowed(@is_liar, @group.size, @group.liars)
    and @nodes.size == @group.size
    and every id, node in @nodes {
      node.id == id and node.group == @group and node.exchanges.size == @rounds
    }
}

// What an honest node has noted from another is what that one said.
pub spec fn Roster.notes_are_true(self) -> Bool {
  every sender, own in @nodes {
    every receiver, other in @nodes {
      every message: Message {
        if @is_honest(sender) and @is_honest(receiver) and other.has_noted(sender, message) {
          own.has_said(message)
        }
      }
    }
  }
}

// An honest node is only ready for a mix once one of them has had a quorum of echoes for it.
pub spec fn Roster.readies_follow_quorums(self) -> Bool {
  every id, node in @nodes {
    every message: Message {
      if @is_honest(id)
          and node.has_said(message)
          and message.statement is :relay(:ready, proposal) {
        @reached_quorum(message.round, proposal)
      }
    }
  }
}

// An honest node has had a quorum of echoes for the proposal.
pub spec fn Roster.reached_quorum(self, round: Int, proposal: Proposal) -> Bool {
  any id, node in @nodes { @is_honest(id) and node.has_echo_quorum(round, proposal) }
}

// An honest node has said this, and an honest receiver is waiting for it.
pub spec fn Roster.owes(self, packet: Packet) -> Bool {
  @is_honest(packet.sender)
    and @is_honest(packet.receiver)
    and @nodes[packet.sender].has_said(packet.message)
    and @nodes[packet.receiver].awaits(packet.sender, packet.message)
}

pub spec fn Roster.is_genuine(self, packet: Packet) -> Bool {
  not @is_honest(packet.sender) or @nodes[packet.sender].has_said(packet.message)
}

pub spec fn Roster.is_sound(self) -> Bool {
  @is_seated() and @notes_are_true() and @readies_follow_quorums()
}

// The network holds every packet that's owed, and none that an honest node didn't send.
pub spec fn Roster.matches(self, network: Network) -> Bool {
  every packet: Packet {
    if network.holds(packet) { @is_genuine(packet) } else { not @owes(packet) }
  }
}

// This is how a run ends.
pub spec fn Roster.is_settled(self) -> Bool {
  @is_sound() and every packet: Packet { not @owes(packet) }
}

// The packet's receiver has heard it, and the other nodes are as they were.
pub spec fn Roster.has_received(self, before: Roster, packet: Packet, replies: [Message]) -> Bool {
  @is_liar == before.is_liar
    and @is_seated()
    and before.is_seated()
    and packet.receiver < @nodes.size
    and @nodes[packet.receiver].has_heard(
      before.nodes[packet.receiver],
      packet.sender,
      packet.message,
      replies,
    )
    and every id, node in @nodes { id == packet.receiver or node == before.nodes[id] }
}

pub proof fn stays_sound(before: Roster, after: Roster, packet: Packet, replies: [Message]) {
  require before.is_sound(), before.is_genuine(packet), after.has_received(before, packet, replies)
  claim after.is_sound()

  prove after.notes_are_true()
  prove every id, node in after.nodes {
    every message: Message {
      if after.is_honest(id)
          and node.has_said(message)
          and message.statement is :relay(:ready, proposal) {
        after.reached_quorum(message.round, proposal)
      }
    }
  } by {
    new_ready_follows_quorum(before, after, packet, replies, id, message)
  }
}

// A node that's ready without a quorum of its own follows an honest one that was ready earlier.
proof fn new_ready_follows_quorum(
  before: Roster,
  after: Roster,
  packet: Packet,
  replies: [Message],
  id: Int,
  message: Message,
) {
  require before.is_sound(), before.is_genuine(packet), after.has_received(before, packet, replies)
  claim if after.is_honest(id)
      and after.nodes[id].has_said(message)
      and message.statement is :relay(:ready, proposal) {
    after.reached_quorum(message.round, proposal)
  }

  if after.is_honest(id)
      and after.nodes[id].has_said(message)
      and message.statement is :relay(:ready, proposal) {
    node = after.nodes[id]
    if not node.has_echo_quorum(message.round, proposal) {
      ready_has_cause(
        node.exchanges[message.round].broadcasts[proposal.author],
        after.is_liar,
        proposal.mix,
      )

      // It noted an honest vote, which was cast before this packet arrived.
      prove any voter in 0..after.is_liar.size {
        is_honest(after.is_liar, voter) and node.has_noted(voter, message)
      }

      prove any voter, earlier in before.nodes {
        before.is_honest(voter) and earlier.has_said(message)
      }

      prove before.reached_quorum(message.round, proposal)
    }
  }
}

pub proof fn stays_matched(
  before: Roster,
  after: Roster,
  packet: Packet,
  replies: [Message],
  held: Network,
  rest: Network,
  sent: Network,
) {
  require before.matches(held), after.has_received(before, packet, replies)
  require rest.has_delivered(held, packet)
  require sent.has_sent(
    rest,
    packet.receiver,
    replies,
    after.group.size,
    after.is_honest(packet.receiver),
  )
  claim after.matches(sent)
}
