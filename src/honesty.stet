// Who lies, as every claim states it. Nothing here runs, since no node knows. `is_liar` has one
// item for each node.

pub spec fn is_honest(is_liar: [Bool], node: Int) -> Bool { is_liar.get(node) == false }

// It lists `size` nodes, and no more of them lie than the stated number.
pub spec fn are_allowed(is_liar: [Bool], size: Int, liars: Int) -> Bool {
  is_liar.size == size and is_liar.count(lies => lies) <= liars
}
