// The one plan that a node adopts once the network is quiet. By then the honest nodes have all
// accepted the same proposals, so they work out the same plan without another message.
import big { Integer }
import ./aim { Aim }
import ./blend { Blend, blends_for }
import ./common_area { Proposal, breaking, lies_among, common_area }
import ./fraction { Fraction }
import ./grid { Steps, rounded }
import ./group { NodeId }
import ./honesty { are_allowed, is_honest }
import ./mix { Mix, Source }
import ./polygon { Polygon }
import ./ratio { Ratio, equals_keeps_order }
import ./vector { Limit }

// The mix that a node has accepted from each author in one round, even after moving on.
pub type Record = List<Mix?>

// There are no more liars than were stated, and the record has every honest node's proposal.
pub spec fn only_liars_are_missing(record: Record, is_liar: [Bool], liars: Int) -> Bool {
  are_allowed(is_liar, record.size, liars) and every author, accepted in record {
    if is_honest(is_liar, author) { accepted is not none }
  }
}

pub spec fn honest_entries_meet(record: Record, is_liar: [Bool], limit: Limit) -> Bool {
  every author, accepted in record {
    if is_honest(is_liar, author) and accepted is some(mix) { mix.meets(limit) }
  }
}

pub data Plan {
  steps: Steps,
  proposals: List<Proposal>,  // from the first round
  missing: List<NodeId>,      // known liars
  area: Polygon,              // the backed area
  current: Mix?,              // the mix in force
  mix: Mix,
  gap: Fraction,  // from the aim
  blends: List<Blend>,
}

spec fn are_within_step(a: Mix, b: Mix, steps: Steps) -> Bool {
  step = Ratio { above: 1, below: steps }
  every source: Source {
    a.takes(source).minus(b.takes(source)).at_most(step)
      and b.takes(source).minus(a.takes(source)).at_most(step)
  }
}

// The first round says which mixes are backed, and the last says which of them to prefer.
pub fn Plan.new(
  first: Record,
  last: Record,
  liars: Size,
  steps: Steps,
  current: Mix? = none,
) -> Plan {
  claim result.current == current
  claim every blend in result.blends {
    blend.gives(result.mix) and blend.draws_on(result.proposals)
  }

  claim every proposal in result.proposals {
    first.get(proposal.author) == some(some(proposal.mix))
  }

  // Whoever lied, a blend does without them, and the plan is in the polygon of the others.
  claim every is_liar: List<Bool> {
    if only_liars_are_missing(first, is_liar, liars) {
      any blend in result.blends { blend.avoids(is_liar) }
    }
  }

  claim every is_liar: List<Bool> {
    every limit: Limit {
      if only_liars_are_missing(first, is_liar, liars)
          and honest_entries_meet(first, is_liar, limit) {
        result.mix.meets(limit)
      }
    }
  }

  // The plan is in the backed area, so a current mix that's outside it is never kept.
  claim result.area.holds(result.mix)

  // No backed mix is more than two steps nearer the aim, unless a current mix was given.
  claim if current is none { aim_of(last).is_nearly_best(result.mix, result.area, steps) }

  (proposals, missing) = roll_call(first)
  doubt = Size.of(liars - missing.size) else panic("only liars are missing")
  area = common_area(proposals, doubt)
  aim = aim_of(last)
  choice = aim.choose(area, steps)
  mix = if current is some(in_force) and is_kept(in_force, choice, area, steps) {
    in_force
  } else {
    choice
  }

  blends = blends_for(mix, proposals, doubt)
  Plan { steps, proposals, missing, area, current, mix, gap: aim.gap(mix), blends }
}

// The plan is the current mix if that's backed and within one step of the usual plan, and otherwise
// it's the usual plan. This is only here for its claim. A lemma would also have to prove that the
// calls return.
pub fn is_current_or_usual(
  first: Record,
  last: Record,
  liars: Size,
  steps: Steps,
  current: Mix,
) -> ProofOnly<Bool> {
  claim result

  usual = Plan(first, last, liars, steps)
  plan = Plan(first, last, liars, steps, current)
  is_backed = usual.area.contains(current)
  proof_only(
    if is_backed and are_within_step(current, usual.mix, steps) {
      plan == Plan { ..usual, current, mix: current, gap: plan.gap, blends: plan.blends }
    } else {
      plan == Plan { ..usual, current }
    }
  )
}

fn aim_of(last: Record) -> Aim { Aim.median_of(last.filter_map(accepted => accepted)) }

// Returns the record's proposals, and the nodes that have none.
fn roll_call(record: Record) -> (List<Proposal>, List<NodeId>) {
  claim every proposal in result.0 { record.get(proposal.author) == some(some(proposal.mix)) }
  claim every is_liar: List<Bool> {
    if only_liars_are_missing(record, is_liar, record.size) {
      lies_among(result.0, is_liar) + result.1.size == is_liar.count(lies => lies)
    }
  }

  claim every is_liar: List<Bool> {
    every limit: Limit {
      if honest_entries_meet(record, is_liar, limit) {
        breaking(result.0, limit) <= lies_among(result.0, is_liar)
      }
    }
  }

  var proposals = List<Proposal>(), missing = List<NodeId>()
  for author, accepted in record {
    invariant every is_liar: List<Bool> {
      if only_liars_are_missing(record, is_liar, record.size) {
        lies_among(proposals, is_liar) + missing.size == is_liar[..author].count(lies => lies)
      }
    }

    if accepted is some(mix) {
      proposals.push(Proposal { author, mix })
    } else {
      missing.push(author)
    }
  }

  (proposals, missing)
}

// A change of one step isn't worth making. But however near it is, a mix outside the backed area
// may be one that only a liar supports.
fn is_kept(current: Mix, choice: Mix, area: Polygon, steps: Steps) -> Bool {
  claim result == (are_within_step(current, choice, steps) and area.contains(current))

  is_far = Source.all.any(source => {
    rises_over_step(current, choice, source, steps)
      or rises_over_step(choice, current, source, steps)
  })

  not is_far and area.contains(current)
}

fn rises_over_step(from: Mix, to: Mix, source: Source, steps: Steps) -> Bool {
  claim result
    == not to.takes(source).minus(from.takes(source)).at_most(Ratio { above: 1, below: steps })

  (rise, step) = (to.change_from(from, source), Fraction.of(1, steps))
  spec exact_rise = to.takes(source).minus(from.takes(source))
  spec exact_step = Ratio { above: 1, below: steps }
  proof equals_keeps_order(rise.value(), step.value(), exact_rise, exact_step)
  rise.exceeds(step)
}

pub fn Plan.is_in_steps(self) -> Bool { rounded(@mix, Integer.from_int(@steps)) == @mix }
