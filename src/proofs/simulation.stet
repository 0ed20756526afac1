// From the last round to the final mixes, from their gap to the tolerance, and from what the nodes
// accepted to their records.
part of simulation

proof fn last_mixes_are_final(council: Council, outcome: Outcome, rounds: Int, gap: Ratio) {
  require every id, node in outcome.nodes {
    if council.is_honest(id) { node.mix_after(rounds) == node.mix }
  }

  claim if are_within(council.roster(outcome.nodes, rounds), rounds, gap) {
    council.ends_within(outcome, gap)
  }
}

pub proof fn ends_within_more(council: Council, outcome: Outcome, gap: Ratio, wider: Ratio) {
  require council.ends_within(outcome, gap), gap.at_most(wider)
  claim council.ends_within(outcome, wider)

  prove every smaller: Ratio {
    if smaller.at_most(gap) { smaller.at_most(wider) }
  }
}

proof fn records_are_alike(council: Council, outcome: Outcome, id: Int, round: Size) {
  require council.can_plan_from(outcome), council.is_honest(id)
  require round < outcome.nodes[id].exchanges.size

  spec node = outcome.nodes[id]
  claim every other, peer in outcome.nodes {
    if council.is_honest(other) { peer.record(round) == node.record(round) }
  } by {
    prove every author in 0..council.group.size {
      peer.record(round)[author] == node.record(round)[author]
    } by {
      prove peer.accepted(round, author) == node.accepted(round, author)
    }
  }
}

// The first round's record has every honest planner's starting proposal.
proof fn first_record_is_true(council: Council, outcome: Outcome, id: Int) {
  require council.can_plan_from(outcome), council.is_honest(id)

  spec record = outcome.nodes[id].record(0)
  spec is_liar = council.liar_list()
  claim every author, accepted in record {
    if council.is_honest(author) { accepted == council.planners[author].mix }
  } by {
    prove outcome.nodes[id].accepted(0, author) == outcome.nodes[author].mix_after(0)
  }

  claim only_liars_are_missing(record, is_liar, council.group.liars)
  claim every limit: Limit {
    if council.honest_proposals_meet(limit) { honest_entries_meet(record, is_liar, limit) }
  }
}
