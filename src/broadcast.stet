// One node's part in Bracha's reliable broadcast of one proposal. If any honest node accepts a mix,
// they all accept that mix in the end, and if the author is honest, it's the one that it proposed.
import ./group { Group, NodeId }
import ./mix { Mix }
import ./pact { Pact }

pub type Phase =
  | propose  // "This is my mix."
  | echo     // "This is what the author told me."
  | ready    // "No honest node will be ready for any other."

pub type Broadcast {
  pub readonly group: Group,
  pub readonly author: NodeId,
  // Each node's first vote of that kind.
  echoes: List<Mix?>,
  readies: List<Mix?>,
  has_echoed: Bool = false,
  is_ready: Bool = false,
  pub readonly accepted: Mix? = none,
}
  claim @echoes.size == @group.size and @readies.size == @group.size

pub spec fn Broadcast.keeps(self, pact: Pact) -> Bool {
  honest_votes_keep(@echoes, @author, pact)
    and honest_votes_keep(@readies, @author, pact)
    and (if @accepted is some(mix) { pact.allows(@author, mix) })
}

spec fn honest_votes_keep(votes: [Mix?], author: NodeId, pact: Pact) -> Bool {
  every voter, cast in votes {
    if pact.trusts(voter) and cast is some(mix) { pact.allows(author, mix) }
  }
}

pub fn Broadcast.new(group: Group, author: NodeId) -> Broadcast {
  claim result.group == group and result.author == author
  claim every pact: Pact { result.keeps(pact) }

  Broadcast {
    group,
    author,
    echoes: List.filled(group.size, none),
    readies: List.filled(group.size, none),
  }
}

// Returns the phase, if any, in which this node has to pass the mix on to everyone.
pub fn Broadcast.hear(edit self, sender: NodeId, phase: Phase, mix: Mix) -> Phase? {
  require sender < @group.size
  claim @group == old @group and @author == old @author
  claim every pact: Pact {
    if pact.fits(@group)
        and (old self).keeps(pact)
        and (not pact.trusts(sender) or pact.allows(@author, mix)) {
      @keeps(pact) and (result is none or pact.allows(@author, mix))
    }
  }

  match phase {
    :propose => {
      if sender != @author or @has_echoed { return none }
      @has_echoed = true
      return :echo
    }
    :echo => {
      if @is_ready { return none }

      // Two quorums share an honest node, which echoes only one mix.
      if vote(edit @echoes, sender, mix) < @group.quorum() { return none }
    }
    :ready => {
      if @accepted is not none { return none }

      // Enough of these votes are honest that every other node will join them.
      votes = vote(edit @readies, sender, mix)
      if votes > 2 * @group.liars { @accepted = mix }
      if @is_ready or votes <= @group.liars { return none }
    }
  }

  @is_ready = true
  :ready
}

// Records the vote unless the voter has one already, and returns how many the mix has.
fn vote(edit votes: List<Mix?>, voter: NodeId, mix: Mix) -> Int {
  claim votes.size == old votes.size
  claim every at, cast in votes { cast == (old votes)[at] or (at == voter and cast == mix) }

  // If the mix has more votes than there are liars, one of them is honest.
  claim every pact: Pact {
    if pact.is_liar.size == votes.size and result > pact.is_liar.count(lies => lies) {
      any at in 0..votes.size { pact.trusts(at) and votes[at] == mix }
    }
  }

  if votes[voter] is none { votes[voter] = mix }
  votes.count(cast => cast == mix)
}
