// The mixes that a node can trust, given that some of the proposals that it holds may be lies. A
// node finds a common area in each round. The plan's *backed area* is the common area of all the
// proposals that were accepted in round 1.
import ./group { NodeId }
import ./honesty { is_honest }
import ./mix { Mix, all_meet }
import ./polygon { Polygon }
import ./vector { Limit }

pub data Proposal { author: NodeId, mix: Mix }

// How many of the proposals break the limit.
pub spec fn breaking(proposals: [Proposal], limit: Limit) -> Int {
  proposals.count(proposal => not proposal.mix.meets(limit))
}

// How many of the proposals aren't from honest nodes.
pub spec fn lies_among(proposals: [Proposal], is_liar: [Bool]) -> Int {
  proposals.count(proposal => not is_honest(is_liar, proposal.author))
}

pub fn polygon_of(proposals: [Proposal]) -> Polygon {
  claim every limit: Limit {
    if breaking(proposals, limit) == 0 { all_meet(result.corners, limit) }
  }

  Polygon.around(proposals.map(proposal => proposal.mix))
}

// Returns what's left by each way of omitting `count` of the proposals.
pub fn omitting(proposals: [Proposal], count: Size) -> List<List<Proposal>> {
  claim every limit: Limit {
    if breaking(proposals, limit) <= count <= proposals.size {
      any kept in result { breaking(kept, limit) == 0 }
    }
  }

  claim every is_liar: List<Bool> {
    if lies_among(proposals, is_liar) <= count <= proposals.size {
      any kept in result { lies_among(kept, is_liar) == 0 }
    }
  }

  if count > proposals.size { return [] }
  if count == 0 { return [copy proposals] }

  rest = proposals[1..]
  omitting(rest, count - 1) + omitting(rest, count).map(kept => proposals[..1] + kept)
}

// Intersects the polygons that are left by omitting each possible set of liars. One of those sets
// covers the real liars, so the answer is inside the polygon of the honest proposals.
pub fn common_area(proposals: [Proposal], liars: Size) -> Polygon {
  require proposals.size > 3 * liars

  // It takes more proposals than there are liars to pull any part of the area past a limit.
  claim every limit: Limit {
    if breaking(proposals, limit) <= liars { all_meet(result.corners, limit) }
  }

  var area = polygon_of(proposals)
  choices = omitting(proposals, liars)
  for at, kept in choices {
    invariant every limit: Limit {
      every done in 0..at {
        if breaking(choices[done], limit) == 0 { all_meet(area.corners, limit) }
      }
    }

    // Any three of the polygons share a proposal, so all of them share a point, by Helly's theorem.
    area = area.intersect(polygon_of(kept)) else panic("the common area is never empty")
  }

  area
}
