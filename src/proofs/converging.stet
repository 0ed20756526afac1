// Why the honest nodes come together over a whole run.
part of agreement

pub proof fn nodes_converge(roster: Roster, rounds: Int) {
  require roster.is_seated(), accept_alike(roster), areas_overlap(roster), rounds >= 0
  claim are_within(roster, rounds, spread_after(rounds))

  if rounds == 0 {
    prove every a: Mix {
      every b: Mix {
        every source: Source {
          a.takes(source).minus(b.takes(source)).at_most(spread_after(0))
        }
      }
    }
  } else {
    nodes_converge(roster, rounds - 1)
    prove every one, node in roster.nodes {
      every other, peer in roster.nodes {
        every source: Source {
          if roster.is_honest(one)
              and roster.is_honest(other)
              and rounds <= node.moves.size
              and rounds <= peer.moves.size {
            node.moves[rounds - 1].mix.takes(source)
              .minus(peer.moves[rounds - 1].mix.takes(source))
              .at_most(spread_after(rounds))
          }
        }
      }
    } by {
      pair_converges(roster, rounds - 1, one, other, source)
    }
  }
}

proof fn pair_converges(roster: Roster, round: Size, one: Int, other: Int, source: Source) {
  require roster.is_seated(),
    accept_alike(roster),
    areas_overlap(roster),
    roster.is_honest(one),
    roster.is_honest(other)
  require round < roster.nodes[one].moves.size, round < roster.nodes[other].moves.size
  require are_within(roster, round, spread_after(round))

  spec (move, other_move) = (roster.nodes[one].moves[round], roster.nodes[other].moves[round])
  claim move.mix.takes(source).minus(other_move.mix.takes(source)).at_most(spread_after(round + 1))

  last = honest_mixes(roster, round)

  // Both nodes' areas lie among those mixes.
  moves_fairly(roster, round, one)
  moves_fairly(roster, round, other)
  round_shrinks_gap(
    last,
    source,
    spread_after(round),
    move.area.corners,
    move.middle,
    other_move.area.corners,
    other_move.middle,
  )
  shortening_keeps_pace(round, source, move.middle, move.mix, other_move.middle, other_move.mix)
}

spec fn honest_mixes(roster: Roster, rounds: Int) -> [Mix] {
  require roster.is_seated()
  claim every mix in result {
    any id, node in roster.nodes { roster.is_honest(id) and node.mix_after(rounds) == mix }
  }

  claim every id, node in roster.nodes {
    if roster.is_honest(id) and node.mix_after(rounds) is some(mix) { result.has(mix) }
  }

  roster.nodes
    .filter(node => roster.is_honest(node.id) and node.mix_after(rounds) is not none)
    .map(node => node.mix_after(rounds) else node.mix)
}

// An honest author's proposal in a view is the mix that it took into that round.
proof fn moves_fairly(roster: Roster, round: Size, id: Int) {
  require roster.is_seated(),
    accept_alike(roster),
    roster.is_honest(id),
    round < roster.nodes[id].moves.size

  spec move = roster.nodes[id].moves[round]
  claim is_fair_move(honest_mixes(roster, round), move.area.corners, move.middle)

  last = honest_mixes(roster, round)
  prove every proposal in move.view {
    if roster.is_honest(proposal.author) { last.has(proposal.mix) }
  } by {
    prove roster.nodes[id].accepted(round, proposal.author) == proposal.mix
    prove roster.nodes[proposal.author].mix_after(round) == proposal.mix
  }

  prove every limit: Limit {
    if all_meet(last, limit) { all_meet(move.area.corners, limit) }
  } by {
    only_liars_break(move.view, roster.is_liar, limit)
  }
}

proof fn only_liars_break(view: [Proposal], is_liar: [Bool], limit: Limit) {
  require is_by_author(view)
  require every proposal in view {
    proposal.author < is_liar.size
      and (not is_honest(is_liar, proposal.author) or proposal.mix.meets(limit))
  }

  claim breaking(view, limit) <= is_liar.count(lies => lies)

  if view.last() is some(last) {
    only_liars_break(view[..view.size - 1], is_liar[..last.author], limit)
  }
}
