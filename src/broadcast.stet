// One node's part in Bracha's reliable broadcast of one proposal. If any honest node accepts a mix,
// they all accept that mix in the end, and if the author is honest, it's the one that it proposed.
part proofs/broadcast

import ./counting { all_honest_pass, honest_carry_over, honest_overlap, one_is_honest }
import ./group { Group, NodeId }
import ./honesty { are_allowed, is_honest }
import ./mix { Mix }
import ./pact { Pact }

pub type Phase =
  | propose  // "This is my mix."
  | echo     // "This is what the author told me."
  | ready    // "No honest node will be ready for any other."

pub type Broadcast {
  pub readonly group: Group,
  pub readonly author: NodeId,
  // Each node's first vote of that kind.
  echoes: List<Mix?>,
  readies: List<Mix?>,
  // This node's own votes.
  pub readonly echoed: Mix? = none,
  ready_for: Mix? = none,
  pub readonly accepted: Mix? = none,
}
  claim @echoes.size == @group.size and @readies.size == @group.size
  // It acts when it has the votes, and not before.
  claim if @ready_for is some(mix) { @has_echo_quorum(mix) or tally(@readies, mix) > @group.liars }
  claim if @accepted is some(mix) { tally(@readies, mix) > 2 * @group.liars }
  claim every mix: Mix {
    if @ready_for is none {
      not @has_echo_quorum(mix) and tally(@readies, mix) <= @group.liars
    }
  }
  claim every mix: Mix {
    if @accepted is none { tally(@readies, mix) <= 2 * @group.liars }
  }

spec fn tally(votes: [Mix?], mix: Mix) -> Int { votes.count(cast => cast == mix) }

pub spec fn Broadcast.has_echo_quorum(self, mix: Mix) -> Bool {
  tally(@echoes, mix) >= @group.size - @group.liars
}

// It has passed the mix on in that phase. Proposing is left to the node.
pub spec fn Broadcast.has_said(self, phase: Phase, mix: Mix) -> Bool {
  (phase is :echo and @echoed == mix) or (phase is :ready and @ready_for == mix)
}

// It takes that to be what the sender said.
pub spec fn Broadcast.has_noted(self, sender: Int, phase: Phase, mix: Mix) -> Bool {
  match phase {
    :propose => sender == @author and @echoed == mix
    :echo => @echoes.get(sender) == some(some(mix))
    :ready => @readies.get(sender) == some(some(mix))
  }
}

// It still has a use for the sender's message in that phase, and hasn't had it.
pub spec fn Broadcast.awaits(self, sender: Int, phase: Phase) -> Bool {
  match phase {
    :propose => sender == @author and @echoed is none
    :echo => @ready_for is none and @echoes.get(sender) is some(none)
    :ready => @accepted is none and @readies.get(sender) is some(none)
  }
}

pub spec fn Broadcast.is_blank(self) -> Bool {
  @echoed is none
    and @ready_for is none
    and @accepted is none
    and (every cast in @echoes { cast is none })
    and (every cast in @readies { cast is none })
}

// It has dealt with that message and replied. It has noted and said nothing else, and takes nothing
// back.
pub spec fn Broadcast.has_heard(
  self,
  before: Broadcast,
  sender: Int,
  phase: Phase,
  mix: Mix,
  reply: Phase?,
) -> Bool {
  reply != :propose
    and not @awaits(sender, phase)
    and (before.accepted is none or @accepted == before.accepted)
    and (every any_mix: Mix {
      if before.has_echo_quorum(any_mix) { @has_echo_quorum(any_mix) }
    })
    and (every kind: Phase {
      every said: Mix {
        @has_said(kind, said) == (before.has_said(kind, said) or (reply == kind and said == mix))
      }
    })
    and (every voter: Int {
      every kind: Phase {
        (before.awaits(voter, kind) or not @awaits(voter, kind)) and every noted: Mix {
          if @has_noted(voter, kind, noted) {
            before.has_noted(voter, kind, noted)
              or (voter == sender and kind == phase and noted == mix)
          }
        }
      }
    })
}

pub spec fn Broadcast.keeps(self, pact: Pact) -> Bool {
  honest_votes_keep(@echoes, @author, pact)
    and honest_votes_keep(@readies, @author, pact)
    and (if @accepted is some(mix) { pact.allows(@author, mix) })
}

spec fn honest_votes_keep(votes: [Mix?], author: NodeId, pact: Pact) -> Bool {
  every voter, cast in votes {
    if pact.is_honest(voter) and cast is some(mix) { pact.allows(author, mix) }
  }
}

pub fn Broadcast.new(group: Group, author: NodeId) -> Broadcast {
  claim result.group == group and result.author == author
  claim every pact: Pact { result.keeps(pact) }
  claim result.is_blank()

  Broadcast {
    group,
    author,
    echoes: List.filled(group.size, none),
    readies: List.filled(group.size, none),
  }
}

// Returns the phase, if any, in which this node has to pass the mix on to everyone.
pub fn Broadcast.hear(edit self, sender: NodeId, phase: Phase, mix: Mix) -> Phase? {
  require sender < @group.size
  claim @group == old @group and @author == old @author
  claim every pact: Pact {
    if pact.fits(@group)
        and (old self).keeps(pact)
        and (not pact.is_honest(sender) or pact.allows(@author, mix)) {
      @keeps(pact) and (result is none or pact.allows(@author, mix))
    }
  }

  claim @has_heard(old self, sender, phase, mix, result)

  match phase {
    :propose => {
      if sender != @author or @echoed is not none { return none }
      @echoed = mix
      return :echo
    }
    :echo => {
      if @ready_for is not none { return none }

      // Two quorums share an honest node, which echoes only one mix.
      if vote(edit @echoes, sender, mix) < @group.quorum() { return none }
    }
    :ready => {
      if @accepted is not none { return none }

      // Enough of these votes are honest that every other node will join them.
      votes = vote(edit @readies, sender, mix)
      if votes > 2 * @group.liars { @accepted = mix }
      if @ready_for is not none or votes <= @group.liars { return none }
    }
  }

  @ready_for = mix
  :ready
}

// Records the vote unless the voter has one already, and returns how many the mix has.
fn vote(edit votes: List<Mix?>, voter: NodeId, mix: Mix) -> Int {
  claim votes.size == old votes.size
  claim every at, cast in votes { cast == (old votes)[at] or (at == voter and cast == mix) }
  claim result == tally(votes, mix)
  claim every other: Mix {
    if other == mix {
      result >= tally(old votes, mix)
    } else {
      tally(votes, other) == tally(old votes, other)
    }
  }

  // If the mix has more votes than there are liars, one of them is honest.
  claim every pact: Pact {
    if pact.is_liar.size == votes.size and result > pact.is_liar.count(lies => lies) {
      any at in 0..votes.size { pact.is_honest(at) and votes[at] == mix }
    }
  }

  if votes[voter] is none { votes[voter] = mix }
  votes.count(cast => cast == mix)
}
