// Why every broadcast in a run is reliable.
part of agreement

pub proof fn broadcasts_are_reliable(roster: Roster) {
  require roster.is_settled()
  claim accept_alike(roster)

  prove every round in 0..roster.rounds {
    every author in 0..roster.nodes.size {
      every one, node in roster.nodes {
        every other, peer in roster.nodes {
          if roster.is_honest(one) and roster.is_honest(other) {
            node.accepted(round, author) == peer.accepted(round, author)
              and (other != author or node.accepted(round, author) == peer.mix_after(round))
          }
        }
      }
    }
  } by {
    pair_accepts_alike(roster, round, author, one, other)
  }
}

proof fn pair_accepts_alike(roster: Roster, round: Size, author: Size, one: Int, other: Int) {
  require roster.is_settled(),
    round < roster.rounds,
    author < roster.nodes.size,
    roster.is_honest(one),
    roster.is_honest(other)

  spec (node, peer) = (roster.nodes[one], roster.nodes[other])
  claim node.accepted(round, author) == peer.accepted(round, author)
  claim other != author or node.accepted(round, author) == peer.mix_after(round)

  parts = parts_in(roster, round, author)
  broadcast_is_settled(roster, round, author)
  if node.accepted(round, author) is some(mix) {
    all_accept_or_none(parts, roster.is_liar, roster.group, one, other, mix)
  } else if peer.accepted(round, author) is some(mix) {
    all_accept_or_none(parts, roster.is_liar, roster.group, other, one, mix)
  }

  if other == author {
    prove every id, part in parts {
      every mix: Mix {
        if roster.is_honest(id) { part.has_said(:echo, mix) == (peer.mix_after(round) == mix) }
      }
    } by {
      echo_is_proposal(roster, round, author, id, mix)
    }

    if peer.mix_after(round) is some(mix) {
      accepts_if_all_echo(parts, roster.is_liar, roster.group, one, mix)
    }
  }
}

proof fn echo_is_proposal(roster: Roster, round: Size, author: Size, id: Int, mix: Mix) {
  require roster.is_settled(), round < roster.rounds, roster.is_honest(author), roster.is_honest(id)

  spec part = roster.nodes[id].exchanges[round].broadcasts[author]
  claim part.has_said(:echo, mix) == (roster.nodes[author].mix_after(round) == mix)

  message = relay(round, author, :propose, mix)
  arrives(roster, author, id, message)
  if part.echoed is some(echoed) {
    arrives(roster, author, id, relay(round, author, :propose, echoed))
  }
}

spec fn parts_in(roster: Roster, round: Size, author: Size) -> [Broadcast] {
  require roster.is_seated(), round < roster.rounds, author < roster.nodes.size

  roster.nodes.map(node => node.exchanges[round].broadcasts[author])
}

proof fn broadcast_is_settled(roster: Roster, round: Size, author: Size) {
  require roster.is_settled(), round < roster.rounds, author < roster.nodes.size
  claim is_settled(parts_in(roster, round, author), roster.is_liar, roster.group)

  parts = parts_in(roster, round, author)
  prove every sender, own in parts {
    every receiver, other in parts {
      every phase: Phase {
        every mix: Mix {
          if roster.is_honest(sender) and roster.is_honest(receiver) and phase is not :propose {
            (not other.has_noted(sender, phase, mix) or own.has_said(phase, mix))
              and not (own.has_said(phase, mix) and other.awaits(sender, phase))
          }
        }
      }
    }
  } by {
    arrives(roster, sender, receiver, relay(round, author, phase, mix))
  }

  prove every id, part in parts {
    every mix: Mix {
      if roster.is_honest(id) and part.has_said(:ready, mix) {
        any first, other in parts { roster.is_honest(first) and other.has_echo_quorum(mix) }
      }
    }
  } by {
    prove roster.nodes[id].has_said(relay(round, author, :ready, mix))
    prove roster.reached_quorum(round, Proposal { author, mix })
  }
}

spec fn relay(round: Size, author: Size, phase: Phase, mix: Mix) -> Message {
  Message { round, statement: :relay(phase, Proposal { author, mix }) }
}

proof fn arrives(roster: Roster, sender: Int, receiver: Int, message: Message) {
  require roster.is_settled(), roster.is_honest(sender), roster.is_honest(receiver)

  spec (own, other) = (roster.nodes[sender], roster.nodes[receiver])
  claim not other.has_noted(sender, message) or own.has_said(message)
  claim not (own.has_said(message) and other.awaits(sender, message))

  prove not roster.owes(Packet { sender, receiver, message })
}
