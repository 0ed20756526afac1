// The terms in which the nodes' rules are proved to keep out the liars. No node knows a pact, and
// each claim is about all of them.
import ./group { Group, NodeId }
import ./honesty { are_allowed, is_honest }
import ./mix { Mix }
import ./vector { Limit }

// Who the liars are, and a limit that every honest starting proposal meets. An honest node *keeps*
// the pact: it never holds or passes on a mix that breaks the limit, except as a liar's proposal.
pub spec data Pact { limit: Limit, is_liar: List<Bool> }

pub spec fn Pact.fits(self, group: Group) -> Bool { are_allowed(@is_liar, group.size, group.liars) }

pub spec fn Pact.is_honest(self, node: Int) -> Bool { is_honest(@is_liar, node) }

pub spec fn Pact.allows(self, author: NodeId, mix: Mix) -> Bool {
  not @is_honest(author) or mix.meets(@limit)
}
