// Why no honest node is left waiting when the network is quiet.
part of agreement

pub proof fn honest_nodes_finish(roster: Roster, rounds: Int) {
  require roster.is_settled(), accept_alike(roster), 0 <= rounds <= roster.rounds
  require every node in roster.nodes { node.is_up_to_date() }
  claim have_reached(roster, rounds)

  if rounds > 0 {
    honest_nodes_finish(roster, rounds - 1)
    prove every id, node in roster.nodes {
      if roster.is_honest(id) { node.moves.size >= rounds }
    } by {
      gets_witnesses(roster, rounds - 1, id)
    }
  }
}

pub spec fn have_reached(roster: Roster, round: Int) -> Bool {
  every id, node in roster.nodes {
    if roster.is_honest(id) { node.moves.size >= round }
  }
}

// Each honest node reports, and whatever it has accepted, the others have too.
proof fn gets_witnesses(roster: Roster, round: Size, id: Int) {
  require roster.is_settled(),
    accept_alike(roster),
    round < roster.rounds,
    have_reached(roster, round),
    roster.is_honest(id)
  claim roster.nodes[id].exchanges[round].has_witnesses()

  exchange = roster.nodes[id].exchanges[round]
  prove every reporter, report in exchange.reports {
    if roster.is_honest(reporter) { report is some(listed) and exchange.can_confirm(listed) }
  } by {
    sends_report(roster, round, reporter)
    report_arrives(roster, round, reporter, id)
    prove every author, broadcast in exchange.broadcasts {
      broadcast.accepted == roster.nodes[reporter].exchanges[round].broadcasts[author].accepted
    } by {
      prove roster.nodes[id].accepted(round, author)
        == roster.nodes[reporter].accepted(round, author)
    }
  }

  // So the honest reports alone are a quorum of witnesses.
  all_honest_pass(
    roster.is_liar,
    exchange.reports,
    report => report is some(listed) and exchange.can_confirm(listed),
  )
}

// The honest proposals alone are a quorum.
proof fn sends_report(roster: Roster, round: Size, id: Int) {
  require roster.is_settled(),
    accept_alike(roster),
    round < roster.rounds,
    have_reached(roster, round),
    roster.is_honest(id)

  spec exchange = roster.nodes[id].exchanges[round]
  claim exchange.reported is not none

  prove every author, broadcast in exchange.broadcasts {
    if roster.is_honest(author) { broadcast.accepted is not none }
  } by {
    prove roster.nodes[id].accepted(round, author) == roster.nodes[author].mix_after(round)
  }

  // So it has accepted enough to report.
  all_honest_pass(roster.is_liar, exchange.broadcasts, broadcast => broadcast.accepted is not none)
}

proof fn report_arrives(roster: Roster, round: Size, reporter: Int, id: Int) {
  require roster.is_settled(),
    round < roster.rounds,
    roster.is_honest(reporter),
    roster.is_honest(id)

  spec (own, other) = (roster.nodes[reporter].exchanges[round], roster.nodes[id].exchanges[round])
  claim other.reports[reporter] == own.reported

  if own.reported is some(listed) {
    arrives(roster, reporter, id, Message { round, statement: :report(listed) })
  }

  if other.reports[reporter] is some(listed) {
    arrives(roster, reporter, id, Message { round, statement: :report(listed) })
  }
}
