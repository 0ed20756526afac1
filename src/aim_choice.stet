// The rule that chooses the usual plan, between the best mix in steps and the nearest mix.
part of aim

// The mix's gap is at most two steps more than that of any mix in the area.
pub spec fn Aim.is_nearly_best(self, mix: Mix, area: Polygon, steps: Steps) -> Bool {
  every other: Mix {
    every gap: Ratio {
      if area.holds(other) and @is_within(other, gap) {
        @is_within(mix, two_steps_past(gap, steps))
      }
    }
  }
}

spec fn two_steps_past(gap: Ratio, steps: Steps) -> Ratio {
  gap.plus(Ratio { above: 2, below: steps })
}

// Returns the area's best mix in steps, if its gap is within two steps of the least. Otherwise it
// returns the nearest mix, since a thin area's few mixes in steps can all be far off.
pub fn Aim.choose(self, area: Polygon, steps: Steps) -> Mix {
  claim every limit: Limit {
    if all_meet(area.corners, limit) { result.meets(limit) }
  }

  claim @is_nearly_best(result, area, steps)

  least = @least_gap(area)
  if @best_in_steps(area, steps) is some(mix) and @is_near_enough(mix, least, steps) {
    proof near_bound_is_nearly_best(self, mix, least.value(), area, steps)
    return mix
  }

  nearest = @nearest_mix(area, least)
  proof stays_within_two_steps(self, nearest, least.value(), steps)

  // It has the least gap, so no mix of the area is nearer.
  proof near_bound_is_nearly_best(self, nearest, least.value(), area, steps)
  nearest
}

fn Aim.is_near_enough(self, mix: Mix, least: Fraction, steps: Steps) -> Bool {
  claim if result { @is_within(mix, two_steps_past(least.value(), steps)) }

  (gap, two_steps) = (@gap(mix), Fraction.of(2, steps))
  allowed = least.add(two_steps)
  spec (bound, exact) = (least.value(), Ratio { above: 2, below: steps })
  proof plus_keeps_order(bound, two_steps.value(), bound, exact)
  proof chain(allowed.value(), bound.plus(two_steps.value()), bound.plus(exact))
  not gap.exceeds(allowed)
}
