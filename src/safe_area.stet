// The mixes that a node can trust, given that some of the proposals that it holds may be lies.
import ./group { NodeId }
import ./mix { Mix }
import ./polygon { Polygon }

pub data Proposal { author: NodeId, mix: Mix }

pub fn polygon_of(proposals: [Proposal]) -> Polygon {
  Polygon.around(proposals.map(proposal => proposal.mix))
}

// Returns what's left by each way of omitting `count` of the proposals.
pub fn omitting(proposals: [Proposal], count: Size) -> List<List<Proposal>> {
  if count > proposals.size { return [] }
  if count == 0 { return [copy proposals] }

  rest = proposals[1..]
  omitting(rest, count - 1) + omitting(rest, count).map(kept => proposals[..1] + kept)
}

// Intersects the polygons that are left by omitting each possible set of liars. One of those sets
// covers the real liars, so the answer is inside the polygon of the honest proposals.
pub fn safe_area(proposals: [Proposal], liars: Size) -> Polygon {
  require proposals.size > 3 * liars

  var area = polygon_of(proposals)
  for kept in omitting(proposals, liars) {
    // Any three of the polygons share a proposal, so all of them share a point, by Helly's theorem.
    area = area.intersect(polygon_of(kept)) else panic("the safe area is never empty")
  }

  area
}
