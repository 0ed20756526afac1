// What the honest nodes have in common once the network is quiet. Nothing here runs.
part proofs/accepting, proofs/finishing, proofs/witnesses, proofs/converging

import ./broadcast { Broadcast, Phase, accepts_if_all_echo, all_accept_or_none, is_settled }
import ./common_area { Proposal, breaking }
import ./counting { all_honest_pass, honest_overlap }
import ./exchange { Report, covers, is_by_author, lists_quorum }
import ./group { Group }
import ./honesty { is_honest }
import ./middle { is_fair_move, reaches_down_to, round_shrinks_gap, spread_after }
import ./mix { Mix, Source, all_meet }
import ./network { Packet }
import ./node { Message }
import ./ratio { Ratio }
import ./roster { Roster }
import ./shortening { shortening_keeps_pace }
import ./vector { Limit }

// From each author in each round, the honest nodes have all accepted the same mix, or all none. If
// the author is honest, that's the mix that it took into the round.
pub spec fn accept_alike(roster: Roster) -> Bool {
  every round in 0..roster.rounds {
    every author in 0..roster.nodes.size {
      every one, node in roster.nodes {
        every other, peer in roster.nodes {
          if roster.is_honest(one) and roster.is_honest(other) {
            node.accepted(round, author) == peer.accepted(round, author)
              and (other != author or node.accepted(round, author) == peer.mix_after(round))
          }
        }
      }
    }
  }
}

// What two honest nodes act on in a round never has two mixes from one author, and has the same
// proposals from a quorum of authors.
pub spec fn act_alike(roster: Roster) -> Bool {
  every one, node in roster.nodes {
    every other, peer in roster.nodes {
      every round, move in node.moves {
        if roster.is_honest(one) and roster.is_honest(other) and round < peer.moves.size {
          views_agree(move.view, peer.moves[round].view, roster.group)
        }
      }
    }
  }
}

spec fn views_agree(view: [Proposal], other: [Proposal], group: Group) -> Bool {
  (every a in view {
    every b in other { a.author != b.author or a.mix == b.mix }
  })
    and any listed: Report {
      lists_quorum(listed, group) and covers(view, listed) and covers(other, listed)
    }
}

// In each round and share, any two honest nodes' common areas have ranges that overlap. This is the
// one step toward agreeing that isn't proved. It follows from `act_alike` by Helly's theorem, so
// long as the geometry finds the whole of each area.
pub spec fn areas_overlap(roster: Roster) -> Bool {
  every one, node in roster.nodes {
    every other, peer in roster.nodes {
      every round, move in node.moves {
        every source: Source {
          if roster.is_honest(one) and roster.is_honest(other) and round < peer.moves.size {
            reaches_down_to(move.area.corners, peer.moves[round].area.corners, source)
          }
        }
      }
    }
  }
}

// After that many rounds, no two honest nodes' mixes differ by more than `gap` in any share.
pub spec fn are_within(roster: Roster, rounds: Int, gap: Ratio) -> Bool {
  every one, node in roster.nodes {
    every other, peer in roster.nodes {
      every source: Source {
        if roster.is_honest(one)
            and roster.is_honest(other)
            and node.mix_after(rounds) is some(a)
            and peer.mix_after(rounds) is some(b) {
          a.takes(source).minus(b.takes(source)).at_most(gap)
        }
      }
    }
  }
}
