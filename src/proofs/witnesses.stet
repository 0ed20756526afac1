// Why honest nodes act on much the same proposals.
part of agreement

pub proof fn views_overlap(roster: Roster) {
  require roster.is_settled(), accept_alike(roster)
  claim act_alike(roster)

  prove every one, node in roster.nodes {
    every other, peer in roster.nodes {
      every round, move in node.moves {
        if roster.is_honest(one) and roster.is_honest(other) and round < peer.moves.size {
          views_agree(move.view, peer.moves[round].view, roster.group)
        }
      }
    }
  } by {
    share_a_witness(roster, round, one, other)
  }
}

// Two quorums of witnesses share an honest one, which gave both nodes the same report.
proof fn share_a_witness(roster: Roster, round: Size, one: Int, other: Int) {
  require roster.is_settled(), accept_alike(roster), roster.is_honest(one), roster.is_honest(other)
  require round < roster.nodes[one].moves.size, round < roster.nodes[other].moves.size
  claim views_agree(
    roster.nodes[one].moves[round].view,
    roster.nodes[other].moves[round].view,
    roster.group,
  )

  (node, peer) = (roster.nodes[one], roster.nodes[other])
  (view, other_view) = (node.moves[round].view, peer.moves[round].view)
  (reports, other_reports) = (node.exchanges[round].reports, peer.exchanges[round].reports)
  prove every a in view { peer.accepted(round, a.author) == a.mix } by {
    prove node.accepted(round, a.author) == a.mix
  }

  honest_overlap(
    roster.is_liar,
    reports,
    report => report is some(listed) and covers(view, listed),
    other_reports,
    report => report is some(listed) and covers(other_view, listed),
  )
  prove every reporter, report in reports {
    if roster.is_honest(reporter) { report == other_reports[reporter] }
  } by {
    report_arrives(roster, round, reporter, one)
    report_arrives(roster, round, reporter, other)
  }
}
