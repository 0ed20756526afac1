// What the honest nodes have in common once the network is quiet. Nothing here runs.
part proofs/accepting, proofs/finishing, proofs/witnesses

import ./broadcast { Broadcast, Phase, accepts_if_all_echo, all_accept_or_none, is_settled }
import ./counting { all_honest_pass, honest_overlap }
import ./exchange { Report, covers, lists_quorum }
import ./group { Group }
import ./mix { Mix }
import ./network { Packet }
import ./node { Message }
import ./safe_area { Proposal }
import ./transcript { Roster }

// From each author in each round, the honest nodes have all accepted the same mix, or all none. If
// the author is honest, that's the mix that it took into the round.
pub spec fn accept_alike(roster: Roster) -> Bool {
  every round in 0..roster.rounds {
    every author in 0..roster.nodes.size {
      every one, node in roster.nodes {
        every other, peer in roster.nodes {
          if roster.trusts(one) and roster.trusts(other) {
            node.accepted(round, author) == peer.accepted(round, author)
              and (other != author or node.accepted(round, author) == peer.mix_after(round))
          }
        }
      }
    }
  }
}

// What two honest nodes act on in a round never has two mixes from one author, and has the same
// proposals from a quorum of authors.
pub spec fn act_alike(roster: Roster) -> Bool {
  every one, node in roster.nodes {
    every other, peer in roster.nodes {
      every round, move in node.moves {
        if roster.trusts(one) and roster.trusts(other) and round < peer.moves.size {
          views_agree(move.view, peer.moves[round].view, roster.group)
        }
      }
    }
  }
}

spec fn views_agree(view: [Proposal], other: [Proposal], group: Group) -> Bool {
  (every a in view {
    every b in other { a.author != b.author or a.mix == b.mix }
  })
    and any listed: Report {
      lists_quorum(listed, group) and covers(view, listed) and covers(other, listed)
    }
}
