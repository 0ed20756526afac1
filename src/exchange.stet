// One node's part in one round's exchange of proposals.
//
// Waiting for a quorum of proposals isn't enough, since two nodes' quorums may overlap too little
// for their safe areas to meet. So each node reports the first quorum that it accepts, and waits
// until it has accepted everything in a quorum of reports (Abraham, Amit and Dolev's witnesses).
// Any two honest nodes then share an honest report, and so a whole quorum of proposals.
import ./broadcast { Broadcast, Phase }
import ./group { Group, NodeId }
import ./mix { Mix }
import ./safe_area { Proposal }

// For each node, whether the reporter had accepted its proposal.
pub type Report = List<Bool>
pub type Statement = relay(Phase, Proposal) | report(Report)

pub type Exchange {
  group: Group,
  broadcasts: List<Broadcast>,  // by author
  reports: List<Report?>,       // by reporter
  has_reported: Bool = false,
}

pub fn Exchange.new(group: Group) -> Exchange {
  Exchange {
    group,
    broadcasts: List.filled_by(group.size, author => Broadcast(group, author)),
    reports: List.filled(group.size, none),
  }
}

// Returns what this node has to tell everyone. It ignores what no honest node would say.
pub fn Exchange.hear(edit self, sender: NodeId, statement: Statement) -> List<Statement> {
  require sender < @group.size

  var replies = List<Statement>()
  match statement {
    :relay(phase, proposal) => {
      if proposal.author >= @group.size { return replies }
      if @broadcasts[proposal.author].hear(sender, phase, proposal.mix) is some(next) {
        replies.push(:relay(next, proposal))
      }
    }
    :report(report) => {
      if @reports[sender] is none and is_quorum(report, @group) { @reports[sender] = report }
    }
  }

  if not @has_reported {
    accepted = @broadcasts.map(broadcast => broadcast.accepted is not none)
    @has_reported = is_quorum(accepted, @group)
    if @has_reported { replies.push(:report(accepted)) }
  }

  replies
}

fn is_quorum(report: Report, group: Group) -> Bool {
  report.size == group.size and report.count(is_listed => is_listed) >= group.quorum()
}

// Returns every proposal that has been accepted, once there are enough witnesses to act on them.
pub fn Exchange.view(self) -> List<Proposal>? {
  witnesses = @reports.count(report => report is some(listed) and @has_accepted_all(listed))
  if witnesses < @group.quorum() { return none }

  var proposals = List<Proposal>()
  for author, broadcast in @broadcasts {
    if broadcast.accepted is some(mix) { proposals.push(Proposal { author, mix }) }
  }

  proposals
}

fn Exchange.has_accepted_all(self, report: Report) -> Bool {
  for author, is_listed in report {
    if is_listed and @broadcasts[author].accepted is none { return false }
  }

  true
}
