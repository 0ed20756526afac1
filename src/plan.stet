// The one plan that a node adopts once the network is quiet. By then the honest nodes have all
// accepted the same proposals, so they work out the same plan without another message.
part proofs/plan

import big { Integer }
import ./aim { Aim }
import ./blend { Blend, blends_for }
import ./common_area { Proposal, breaking, lies_among, common_area }
import ./current { Current, are_within_step }
import ./fraction { Fraction }
import ./grid { Steps, rounded }
import ./group { NodeId }
import ./honesty { are_allowed, is_honest }
import ./mix { Mix }
import ./polygon { Polygon }
import ./vector { Limit }

// The mix that a node has accepted from each author in one round, even after moving on.
pub type Record = List<Mix?>

// There are no more liars than were stated, and the record has every honest node's proposal.
pub spec fn only_liars_are_missing(record: Record, is_liar: [Bool], liars: Int) -> Bool {
  are_allowed(is_liar, record.size, liars) and every author, accepted in record {
    if is_honest(is_liar, author) { accepted is not none }
  }
}

pub spec fn honest_entries_meet(record: Record, is_liar: [Bool], limit: Limit) -> Bool {
  every author, accepted in record {
    if is_honest(is_liar, author) and accepted is some(mix) { mix.meets(limit) }
  }
}

// What a council asks for: a plan in these steps, and the mix in force if it may be kept.
pub data Request { steps: Steps, current: Mix? = none }

pub data Plan {
  steps: Steps,
  proposals: List<Proposal>,  // from the first round
  missing: List<NodeId>,      // known liars
  area: Polygon,              // the backed area
  current: Current?,
  mix: Mix,
  gap: Fraction,  // from the aim
  blends: List<Blend>,
}

// The first round says which mixes are backed, and the last says which of them to prefer.
pub fn Plan.new(first: Record, last: Record, liars: Size, request: Request) -> Plan {
  claim result.current?.mix == request.current
  claim if result.current is some(current) {
    current.is_backed == result.area.contains(current.mix)
  }

  claim every blend in result.blends {
    blend.gives(result.mix) and blend.draws_on(result.proposals)
  }

  claim every proposal in result.proposals {
    first.get(proposal.author) == some(some(proposal.mix))
  }

  // Whoever lied, a blend does without them, and the plan is in the polygon of the others.
  claim every is_liar: List<Bool> {
    if only_liars_are_missing(first, is_liar, liars) {
      any blend in result.blends { blend.avoids(is_liar) }
    }
  }

  claim every is_liar: List<Bool> {
    every limit: Limit {
      if only_liars_are_missing(first, is_liar, liars)
          and honest_entries_meet(first, is_liar, limit) {
        result.mix.meets(limit)
      }
    }
  }

  // The plan is in the backed area, so a current mix that's outside it is never kept.
  claim result.area.holds(result.mix)

  // No backed mix is more than two steps nearer the aim, unless a current mix was given.
  claim if request.current is none {
    aim_of(last).is_nearly_best(result.mix, result.area, request.steps)
  }

  (proposals, missing) = roll_call(first)
  doubt = Size.of(liars - missing.size) else panic("only liars are missing")
  area = common_area(proposals, doubt)
  (aim, steps) = (aim_of(last), request.steps)
  usual = aim.choose(area, steps)
  current = request.current.map(mix => Current(mix, area))
  mix = if current is some(in_force) and in_force.is_kept(usual, steps) {
    in_force.mix
  } else {
    usual
  }

  blends = blends_for(mix, proposals, doubt)
  Plan { steps, proposals, missing, area, current, mix, gap: aim.gap(mix), blends }
}

fn aim_of(last: Record) -> Aim { Aim.median_of(last.filter_map(accepted => accepted)) }

// Returns the record's proposals, and the nodes that have none.
fn roll_call(record: Record) -> (List<Proposal>, List<NodeId>) {
  claim every proposal in result.0 { record.get(proposal.author) == some(some(proposal.mix)) }
  claim every is_liar: List<Bool> {
    if only_liars_are_missing(record, is_liar, record.size) {
      lies_among(result.0, is_liar) + result.1.size == is_liar.count(lies => lies)
    }
  }

  claim every is_liar: List<Bool> {
    every limit: Limit {
      if honest_entries_meet(record, is_liar, limit) {
        breaking(result.0, limit) <= lies_among(result.0, is_liar)
      }
    }
  }

  var proposals = List<Proposal>(), missing = List<NodeId>()
  for author, accepted in record {
    invariant every is_liar: List<Bool> {
      if only_liars_are_missing(record, is_liar, record.size) {
        lies_among(proposals, is_liar) + missing.size == is_liar[..author].count(lies => lies)
      }
    }

    if accepted is some(mix) {
      proposals.push(Proposal { author, mix })
    } else {
      missing.push(author)
    }
  }

  (proposals, missing)
}

pub fn Plan.is_in_steps(self) -> Bool { rounded(@mix, Integer.from_int(@steps)) == @mix }
