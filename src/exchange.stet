// One node's part in one round's exchange of proposals.
//
// Waiting for a quorum of proposals isn't enough, since two nodes' quorums may overlap too little
// for their common areas to meet. So each node reports the first quorum that it accepts, and waits
// until it has accepted everything in a quorum of reports (Abraham, Amit and Dolev's witnesses).
// Any two honest nodes then share an honest report, and so a whole quorum of proposals.
import ./broadcast { Broadcast, Phase }
import ./common_area { Proposal, breaking }
import ./group { Group, NodeId }
import ./mix { Mix }
import ./pact { Pact }

// For each node, whether the reporter had accepted its proposal.
pub type Report = List<Bool>
pub type Statement = relay(Phase, Proposal) | report(Report)

pub type Exchange {
  pub readonly group: Group,
  pub readonly broadcasts: List<Broadcast>,  // by author
  pub readonly reports: List<Report?>,       // by reporter
  pub readonly reported: Report? = none,     // this node's own
}
  claim @broadcasts.size == @group.size and @reports.size == @group.size
  claim every author, broadcast in @broadcasts {
    broadcast.group == @group and broadcast.author == author
  }
  claim every report in @reports {
    if report is some(listed) { lists_quorum(listed, @group) }
  }
  // It reports as soon as it has accepted a quorum of proposals, and lists no others.
  claim if @reported is some(listed) {
    lists_quorum(listed, @group) and @can_confirm(listed)
  } else {
    @broadcasts.count(broadcast => broadcast.accepted is not none) < @group.size - @group.liars
  }

pub spec fn Exchange.can_confirm(self, report: Report) -> Bool {
  every author, broadcast in @broadcasts {
    report.get(author) != true or broadcast.accepted is not none
  }
}

// The view has only proposals that it has accepted, by author, and all that a quorum of reports
// list.
pub spec fn Exchange.supports(self, view: [Proposal]) -> Bool {
  (every proposal in view {
    proposal.author < @broadcasts.size and @broadcasts[proposal.author].accepted == proposal.mix
  })
    and is_by_author(view)
    and @reports.count(report => report is some(listed) and covers(view, listed))
      >= @group.size - @group.liars
}

pub spec fn is_by_author(view: [Proposal]) -> Bool {
  every later in 0..view.size {
    every earlier in 0..later { view[earlier].author < view[later].author }
  }
}

pub spec fn covers(view: [Proposal], report: Report) -> Bool {
  every author, is_listed in report {
    if is_listed {
      any proposal in view { proposal.author == author }
    }
  }
}

pub spec fn Exchange.has_witnesses(self) -> Bool {
  @reports.count(report => report is some(listed) and @can_confirm(listed))
    >= @group.size - @group.liars
}

pub spec fn Statement.keeps(self, pact: Pact) -> Bool {
  if self is :relay(_, proposal) { pact.allows(proposal.author, proposal.mix) }
}

pub spec fn Exchange.keeps(self, pact: Pact) -> Bool {
  every broadcast in @broadcasts { broadcast.keeps(pact) }
}

// These three mean what they do for a Broadcast.
pub spec fn Exchange.has_said(self, statement: Statement) -> Bool {
  match statement {
    :relay(phase, proposal) => proposal.author < @broadcasts.size
      and @broadcasts[proposal.author].has_said(phase, proposal.mix)
    :report(report) => @reported == report
  }
}

pub spec fn Exchange.has_noted(self, sender: Int, statement: Statement) -> Bool {
  match statement {
    :relay(phase, proposal) => proposal.author < @broadcasts.size
      and @broadcasts[proposal.author].has_noted(sender, phase, proposal.mix)
    :report(report) => 0 <= sender < @reports.size and @reports[sender] == report
  }
}

pub spec fn Exchange.awaits(self, sender: Int, statement: Statement) -> Bool {
  match statement {
    :relay(phase, proposal) =>
      proposal.author < @broadcasts.size and @broadcasts[proposal.author].awaits(sender, phase)
    :report(report) =>
      0 <= sender < @reports.size and @reports[sender] is none and lists_quorum(report, @group)
  }
}

pub spec fn Exchange.has_echo_quorum(self, proposal: Proposal) -> Bool {
  proposal.author < @broadcasts.size and @broadcasts[proposal.author].has_echo_quorum(proposal.mix)
}

pub spec fn lists_quorum(report: Report, group: Group) -> Bool {
  report.size == group.size and report.count(is_listed => is_listed) >= group.size - group.liars
}

pub spec fn Exchange.is_blank(self) -> Bool {
  @reported is none
    and (every report in @reports { report is none })
    and every broadcast in @broadcasts { broadcast.is_blank() }
}

pub fn Exchange.new(group: Group) -> Exchange {
  claim result.group == group
  claim every pact: Pact { result.keeps(pact) }
  claim result.is_blank()

  Exchange {
    group,
    broadcasts: List.filled_by(group.size, author => Broadcast(group, author)),
    reports: List.filled(group.size, none),
  }
}

// Returns what this node has to tell everyone. It ignores what no honest node would say.
pub fn Exchange.hear(edit self, sender: NodeId, statement: Statement) -> List<Statement> {
  require sender < @group.size
  claim @group == old @group
  claim every pact: Pact {
    if pact.fits(@group)
        and (old self).keeps(pact)
        and (not pact.is_honest(sender) or statement.keeps(pact)) {
      @keeps(pact) and every reply in result { reply.keeps(pact) }
    }
  }

  // It deals with the statement. It notes nothing else, says only what it returns, and takes
  // nothing back.
  claim not @awaits(sender, statement)
  claim every view: List<Proposal> {
    if (old self).supports(view) { @supports(view) }
  }

  claim every said: Statement {
    @has_said(said) == ((old self).has_said(said) or result.has(said))
  }

  claim every voter: Int {
    every other: Statement {
      if @has_noted(voter, other) {
        (old self).has_noted(voter, other) or (voter == sender and other == statement)
      }
    }
  }

  claim every voter: Int {
    every other: Statement {
      if @awaits(voter, other) { (old self).awaits(voter, other) }
    }
  }

  claim every proposal: Proposal {
    if (old self).has_echo_quorum(proposal) { @has_echo_quorum(proposal) }
  }

  var replies = List<Statement>()
  match statement {
    :relay(phase, proposal) => {
      if proposal.author >= @group.size { return replies }
      if @broadcasts[proposal.author].hear(sender, phase, proposal.mix) is some(next) {
        replies.push(:relay(next, proposal))
      }
    }
    :report(report) => {
      if @reports[sender] is none and is_quorum(report, @group) { @reports[sender] = report }
    }
  }

  if @reported is none {
    accepted = @broadcasts.map(broadcast => broadcast.accepted is not none)
    if is_quorum(accepted, @group) {
      @reported = accepted
      replies.push(:report(accepted))
    }
  }

  replies
}

fn is_quorum(report: Report, group: Group) -> Bool {
  report.size == group.size and report.count(is_listed => is_listed) >= group.quorum()
}

// Returns every proposal that has been accepted, once there are enough witnesses to act on them.
pub fn Exchange.view(self) -> List<Proposal>? {
  claim (result is not none) == @has_witnesses()
  claim if result is some(view) { @supports(view) }
  claim every pact: Pact {
    if pact.fits(@group) and @keeps(pact) and result is some(view) {
      breaking(view, pact.limit) <= @group.liars
    }
  }

  witnesses = @reports.count(report => report is some(listed) and @has_accepted_all(listed))
  if witnesses < @group.quorum() { return none }

  var proposals = List<Proposal>()
  for author, broadcast in @broadcasts {
    invariant is_by_author(proposals)
    invariant every proposal in proposals {
      proposal.author < author and @broadcasts[proposal.author].accepted == proposal.mix
    }

    invariant every done in 0..author {
      if @broadcasts[done].accepted is not none {
        any proposal in proposals { proposal.author == done }
      }
    }

    invariant every pact: Pact {
      if pact.fits(@group) and @keeps(pact) {
        breaking(proposals, pact.limit) <= pact.is_liar[..author].count(lies => lies)
      }
    }

    if broadcast.accepted is some(mix) { proposals.push(Proposal { author, mix }) }
  }

  proposals
}

fn Exchange.has_accepted_all(self, report: Report) -> Bool {
  claim result == @can_confirm(report)

  for author, is_listed in report {
    if is_listed and @broadcasts[author].accepted is none { return false }
  }

  true
}
