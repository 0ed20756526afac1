// What the honest nodes have in common once the network is quiet. Nothing here runs.
part proofs/accepting, proofs/finishing

import ./broadcast { Broadcast, Phase, accepts_if_all_echo, all_accept_or_none, is_settled }
import ./counting { all_honest_pass }
import ./mix { Mix }
import ./network { Packet }
import ./node { Message }
import ./safe_area { Proposal }
import ./transcript { Roster }

// From each author in each round, the honest nodes have all accepted the same mix, or all none. If
// the author is honest, that's the mix that it took into the round.
pub spec fn accept_alike(roster: Roster) -> Bool {
  every round in 0..roster.rounds {
    every author in 0..roster.nodes.size {
      every one, node in roster.nodes {
        every other, peer in roster.nodes {
          if roster.trusts(one) and roster.trusts(other) {
            node.accepted(round, author) == peer.accepted(round, author)
              and (other != author or node.accepted(round, author) == peer.mix_after(round))
          }
        }
      }
    }
  }
}
