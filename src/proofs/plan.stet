// How a plan with a current mix compares with the usual one.
part of plan

// The plan is the current mix if that's backed and within one step of the usual plan, and otherwise
// it's the usual plan. This is only here for its claim. A lemma would also have to prove that the
// calls return.
pub fn is_current_or_usual(
  first: Record,
  last: Record,
  liars: Size,
  steps: Steps,
  mix: Mix,
) -> ProofOnly<Bool> {
  claim result

  usual = Plan(first, last, liars, Request { steps })
  plan = Plan(first, last, liars, Request { steps, current: mix })
  current = Current(mix, usual.area)
  is_backed = usual.area.contains(mix)
  proof_only(
    if is_backed and are_within_step(mix, usual.mix, steps) {
      plan == Plan { ..usual, current, mix, gap: plan.gap, blends: plan.blends }
    } else {
      plan == Plan { ..usual, current }
    }
  )
}
