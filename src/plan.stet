// The one plan that a node adopts once the network is quiet. By then the honest nodes have all
// accepted the same proposals, so they work out the same plan without another message.
import big { Integer }
import ./aim { Aim }
import ./blend { Blend, backing }
import ./fraction { Fraction }
import ./grid { Steps }
import ./group { NodeId }
import ./mix { Mix }
import ./polygon { Polygon }
import ./safe_area { Proposal, safe_area }

// The mix that a node has accepted from each author in one round, even after moving on.
pub type Record = List<Mix?>

pub data Plan {
  steps: Steps,
  proposals: List<Proposal>,  // from the first round
  missing: List<NodeId>,      // known liars
  area: Polygon,              // the backed area
  mix: Mix,
  gap: Fraction,  // from the aim
  blends: List<Blend>,
}

// The first round says which mixes are backed, and the last says which of them to prefer.
pub fn Plan.new(first: Record, last: Record, liars: Size, steps: Steps) -> Plan {
  var proposals = List<Proposal>(), missing = List<NodeId>()
  for author, accepted in first {
    if accepted is some(mix) {
      proposals.push(Proposal { author, mix })
    } else {
      missing.push(author)
    }
  }

  doubt = Size.of(liars - missing.size) else panic("only liars are missing")
  area = safe_area(proposals, doubt)
  aim = Aim.median_of(last.filter_map(accepted => accepted))
  mix = aim.choose(area, steps)
  blends = backing(mix, proposals, doubt)
  Plan { steps, proposals, missing, area, mix, gap: aim.gap(mix), blends }
}

pub fn Plan.is_in_steps(self) -> Bool { @mix.rounded(Integer.from_int(@steps)) == @mix }
