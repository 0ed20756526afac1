// The mix in force, and when a plan keeps it.
import ./fraction { Fraction }
import ./grid { Steps }
import ./mix { Mix, Source }
import ./polygon { Polygon }
import ./ratio { Ratio, equals_keeps_order }

// Both the rule for keeping it and the `not backed` mark go by `is_backed`.
pub type Current { pub readonly mix: Mix, pub readonly is_backed: Bool }

pub fn Current.new(mix: Mix, backed_area: Polygon) -> Current {
  claim result.mix == mix and result.is_backed == backed_area.contains(mix)

  Current { mix, is_backed: backed_area.contains(mix) }
}

pub spec fn are_within_step(a: Mix, b: Mix, steps: Steps) -> Bool {
  step = Ratio { above: 1, below: steps }
  every source: Source {
    a.takes(source).minus(b.takes(source)).at_most(step)
      and b.takes(source).minus(a.takes(source)).at_most(step)
  }
}

// A change of one step isn't worth making. But however near it is, a mix outside the backed area
// may be one that only a liar supports.
pub fn Current.is_kept(self, usual: Mix, steps: Steps) -> Bool {
  claim result == (@is_backed and are_within_step(@mix, usual, steps))

  @is_backed and not Source.all.any(source => {
    rises_over_step(@mix, usual, source, steps) or rises_over_step(usual, @mix, source, steps)
  })
}

fn rises_over_step(from: Mix, to: Mix, source: Source, steps: Steps) -> Bool {
  claim result
    == not to.takes(source).minus(from.takes(source)).at_most(Ratio { above: 1, below: steps })

  (rise, step) = (to.change_from(from, source), Fraction.of(1, steps))
  spec exact_rise = to.takes(source).minus(from.takes(source))
  spec exact_step = Ratio { above: 1, below: steps }
  proof equals_keeps_order(rise.value(), step.value(), exact_rise, exact_step)
  rise.exceeds(step)
}
