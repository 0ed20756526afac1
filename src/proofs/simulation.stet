// From the last round to the final mixes, and from their gap to the tolerance.
part of simulation

proof fn last_mixes_are_final(council: Council, outcome: Outcome, rounds: Int, gap: Ratio) {
  require every id, node in outcome.nodes {
    if council.is_honest(id) { node.mix_after(rounds) == node.mix }
  }

  claim if are_within(council.roster(outcome.nodes, rounds), rounds, gap) {
    council.ends_within(outcome, gap)
  }
}

pub proof fn ends_within_more(council: Council, outcome: Outcome, gap: Ratio, wider: Ratio) {
  require council.ends_within(outcome, gap), gap.at_most(wider)
  claim council.ends_within(outcome, wider)

  prove every smaller: Ratio {
    if smaller.at_most(gap) { smaller.at_most(wider) }
  }
}
