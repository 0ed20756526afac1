// The ways that a simulated node can be faulty. A liar keeps up with the rounds as an honest node
// does, and changes what it sends.
import random
import ./broadcast { Phase }
import ./common_area { Proposal }
import ./exchange { Statement }
import ./group { Group }
import ./mix { Mix }
import ./network { Packet }
import ./node { Message }

pub table Lie | word: Str {
  silent      | "silent"     // sends nothing
  stubborn    | "stubborn"   // proposes its own mix in every round
  two_faced   | "two-faced"  // tells every third node a different mix
  forger      | "forger"     // drops messages, and makes up votes and reports
}

// Returns what the liar sends in place of an honest packet. `wish` is its starting proposal.
pub fn Lie.distort(
  self,
  packet: Packet,
  wish: Mix,
  group: Group,
  edit rng: random.Rng,
) -> List<Message> {
  match self {
    :silent => []
    :stubborn => [with_own_mix(packet, wish)]
    :two_faced => {
      is_misled = (packet.receiver + packet.message.round) % 3 == 0
      [with_own_mix(packet, if is_misled { wish.rotated() } else { wish })]
    }
    :forger => {
      forged = forgery(packet.message.round, wish, group, edit rng)
      if rng.below(8) == 0 { [forged] } else { [forged, with_own_mix(packet, wish)] }
    }
  }
}

// Swaps in the mix if the message is about the sender's own proposal.
fn with_own_mix(packet: Packet, mix: Mix) -> Message {
  message = packet.message
  if message.statement is :relay(phase, proposal) and proposal.author == packet.sender {
    return Message { ..message, statement: :relay(phase, Proposal { ..proposal, mix }) }
  }

  message
}

// The round, the author and the report's size may each be one too large.
fn forgery(round: Size, wish: Mix, group: Group, edit rng: random.Rng) -> Message {
  statement: Statement = if rng.below(8) == 0 {
    :report(List.filled_by(group.size + rng.below(2), _ => rng.below(5) > 0))
  } else {
    phase = Phase.all[rng.below(Phase.all.size)]
    :relay(phase, Proposal { author: rng.below(group.size + 1), mix: wish })
  }

  Message { round: round + rng.below(2), statement }
}
