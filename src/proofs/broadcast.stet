// Why a broadcast is reliable. `parts` has each node's part in it, and a liar's may be anything.
part of broadcast

// Every message between honest nodes has arrived, and none was made up.
pub spec fn is_settled(parts: [Broadcast], is_liar: [Bool], group: Group) -> Bool {
  are_allowed(is_liar, group.size, group.liars)
    and parts.size == group.size
    and (every part in parts { part.group == group })
    and (every sender, own in parts {
      every receiver, other in parts {
        every phase: Phase {
          every mix: Mix {
            if is_honest(is_liar, sender)
                and is_honest(is_liar, receiver)
                and phase is not :propose {
              (not other.has_noted(sender, phase, mix) or own.has_said(phase, mix))
                and not (own.has_said(phase, mix) and other.awaits(sender, phase))
            }
          }
        }
      }
    })
    // The first honest node to be ready can't have been following others.
    and (every id, part in parts {
      if is_honest(is_liar, id) and part.ready_for is some(mix) {
        any first, other in parts { is_honest(is_liar, first) and other.has_echo_quorum(mix) }
      }
    })
}

// What one honest node accepts, they all do. It's a mix that an honest node had from the author.
pub proof fn all_accept_or_none(
  parts: [Broadcast],
  is_liar: [Bool],
  group: Group,
  one: Int,
  other: Int,
  mix: Mix,
) {
  require is_settled(parts, is_liar, group), 0 <= one < parts.size, 0 <= other < parts.size
  require is_honest(is_liar, one), is_honest(is_liar, other), parts[one].accepted == mix
  claim parts[other].accepted == mix
  claim any id, part in parts { is_honest(is_liar, id) and part.has_said(:echo, mix) }

  one_is_honest(is_liar, parts[one].readies, cast => cast == mix)
  quorum_has_honest_echo(parts, is_liar, group, mix)
  prove every id, part in parts {
    if is_honest(is_liar, id) { part.ready_for == mix }
  } by {
    if part.ready_for is some(own) {
      only_one_reaches_quorum(parts, is_liar, group, own, mix)
    } else {
      prove every voter in 0..is_liar.size {
        if is_honest(is_liar, voter) and parts[one].readies[voter] == mix {
          part.readies[voter] == mix
        }
      } by {
        votes_arrive(parts, is_liar, group, voter, one, mix)
        votes_arrive(parts, is_liar, group, voter, id, mix)
      }

      honest_carry_over(
        is_liar,
        parts[one].readies,
        cast => cast == mix,
        part.readies,
        cast => cast == mix,
      )
    }
  }

  accepts_if_all_are_ready(parts, is_liar, group, other, mix)
}

// If the author told every honest node the same mix, they all accept it.
pub proof fn accepts_if_all_echo(
  parts: [Broadcast],
  is_liar: [Bool],
  group: Group,
  one: Int,
  mix: Mix,
) {
  require is_settled(parts, is_liar, group), 0 <= one < parts.size, is_honest(is_liar, one)
  require every id, part in parts {
    if is_honest(is_liar, id) { part.has_said(:echo, mix) }
  }

  claim parts[one].accepted == mix

  prove every id, part in parts {
    if is_honest(is_liar, id) { part.ready_for == mix }
  } by {
    if part.ready_for is some(own) {
      quorum_has_honest_echo(parts, is_liar, group, own)
    } else {
      all_honest_pass(is_liar, part.echoes, cast => cast == mix)
    }
  }

  accepts_if_all_are_ready(parts, is_liar, group, one, mix)
}

proof fn accepts_if_all_are_ready(
  parts: [Broadcast],
  is_liar: [Bool],
  group: Group,
  one: Int,
  mix: Mix,
) {
  require is_settled(parts, is_liar, group), 0 <= one < parts.size, is_honest(is_liar, one)
  require every id, part in parts {
    if is_honest(is_liar, id) { part.ready_for == mix }
  }

  claim parts[one].accepted == mix

  part = parts[one]
  if part.accepted is some(accepted) {
    one_is_honest(is_liar, part.readies, cast => cast == accepted)
  } else {
    all_honest_pass(is_liar, part.readies, cast => cast == mix)
  }
}

// An honest node has had a quorum of echoes for the mix.
spec fn reached_quorum(parts: [Broadcast], is_liar: [Bool], mix: Mix) -> Bool {
  any id, part in parts { is_honest(is_liar, id) and part.has_echo_quorum(mix) }
}

// Two quorums share an honest node, which echoes only one mix.
proof fn only_one_reaches_quorum(
  parts: [Broadcast],
  is_liar: [Bool],
  group: Group,
  mix: Mix,
  other: Mix,
) {
  require is_settled(parts, is_liar, group),
    reached_quorum(parts, is_liar, mix),
    reached_quorum(parts, is_liar, other)
  claim mix == other

  prove every a, first in parts {
    every b, second in parts {
      if is_honest(is_liar, a)
          and is_honest(is_liar, b)
          and first.has_echo_quorum(mix)
          and second.has_echo_quorum(other) {
        mix == other
      }
    }
  } by {
    honest_overlap(is_liar, first.echoes, cast => cast == mix, second.echoes, cast => cast == other)
    prove every voter in 0..is_liar.size {
      if is_honest(is_liar, voter)
          and first.echoes[voter] == mix
          and second.echoes[voter] == other {
        mix == other
      }
    } by {
      // Both nodes have that voter's one echo.
      votes_arrive(parts, is_liar, group, voter, a, mix)
      votes_arrive(parts, is_liar, group, voter, b, other)
    }
  }
}

proof fn quorum_has_honest_echo(parts: [Broadcast], is_liar: [Bool], group: Group, mix: Mix) {
  require is_settled(parts, is_liar, group), reached_quorum(parts, is_liar, mix)
  claim any id, part in parts { is_honest(is_liar, id) and part.has_said(:echo, mix) }

  prove every a, first in parts {
    if is_honest(is_liar, a) and first.has_echo_quorum(mix) {
      any id, part in parts { is_honest(is_liar, id) and part.has_said(:echo, mix) }
    }
  } by {
    one_is_honest(is_liar, first.echoes, cast => cast == mix)
  }
}

// An honest node's record of an honest vote is right, and is complete while it's still counting.
proof fn votes_arrive(
  parts: [Broadcast],
  is_liar: [Bool],
  group: Group,
  voter: Int,
  counter: Int,
  mix: Mix,
) {
  require is_settled(parts, is_liar, group), 0 <= voter < parts.size, 0 <= counter < parts.size

  spec (own, part) = (parts[voter], parts[counter])
  claim if is_honest(is_liar, voter) and is_honest(is_liar, counter) {
    (part.echoes[voter] != mix or own.echoed == mix)
      and (part.readies[voter] != mix or own.ready_for == mix)
      and (own.echoed != mix or part.ready_for is not none or part.echoes[voter] == mix)
      and (own.ready_for != mix or part.accepted is not none or part.readies[voter] == mix)
  }

  if is_honest(is_liar, voter) and is_honest(is_liar, counter) {
    // One step for each kind of vote.
    prove not (own.has_said(:echo, mix) and part.awaits(voter, :echo))
    prove not (own.has_said(:ready, mix) and part.awaits(voter, :ready))
  }
}

pub proof fn ready_has_cause(part: Broadcast, is_liar: [Bool], mix: Mix) {
  require are_allowed(is_liar, part.group.size, part.group.liars),
    part.has_said(:ready, mix),
    not part.has_echo_quorum(mix)
  claim any voter in 0..is_liar.size {
    is_honest(is_liar, voter) and part.has_noted(voter, :ready, mix)
  }

  one_is_honest(is_liar, part.readies, cast => cast == mix)
}
