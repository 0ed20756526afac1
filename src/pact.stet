// The terms in which the nodes' rules are proved to keep out the liars. No node knows a pact, and
// each claim is about all of them.
import ./group { Group, NodeId }
import ./mix { Mix }
import ./vector { Limit }

// Who the liars are, and a limit that every honest starting proposal meets. An honest node *keeps*
// the pact: it never holds or passes on a mix that breaks the limit, except as a liar's proposal.
pub spec data Pact { limit: Limit, is_liar: List<Bool> }

pub spec fn Pact.fits(self, group: Group) -> Bool {
  @is_liar.size == group.size and @is_liar.count(lies => lies) <= group.liars
}

pub spec fn Pact.trusts(self, node: Int) -> Bool {
  0 <= node < @is_liar.size and not @is_liar[node]
}

pub spec fn Pact.allows(self, author: NodeId, mix: Mix) -> Bool {
  not @trusts(author) or mix.meets(@limit)
}
