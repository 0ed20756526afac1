// What a plan tries to be near, and how near a mix is. The *aim* is the median share of each
// source. The medians needn't add up to one, so an aim isn't a mix.
//
// aim_nearest.stet and aim_in_steps.stet each search an area for a mix that's near the aim, and
// aim_choice.stet chooses between the two.
part aim_choice, aim_in_steps, aim_nearest, proofs/aim

import big { Integer }
import ./fraction { Fraction }
import ./grid { Row, Steps, quotient, rows_in }
import ./mix { Mix, Source, all_meet, part_of }
import ./polygon { Polygon }
import ./ratio { Ratio, chain, plus_keeps_order }
import ./vector { Limit, Vector, over_one_denominator }

// Each share is its part over `whole`, so that gaps can be compared without reducing a fraction.
pub type Aim { parts: Vector, whole: Integer }
  claim @whole.value() > 0

// The mix differs from the aim by at most `gap` in every share.
spec fn Aim.is_within(self, mix: Mix, gap: Ratio) -> Bool {
  every source: Source {
    wanted = Ratio { above: part_of(@parts, source), below: @whole.value() }
    mix.takes(source).minus(wanted).at_most(gap) and wanted.minus(mix.takes(source)).at_most(gap)
  }
}

pub fn Aim.median_of(mixes: [Mix]) -> Aim {
  require mixes.size > 0

  (parts, whole) = over_one_denominator(
    median(mixes, :reservoirs),
    median(mixes, :groundwater),
    median(mixes, :desalination),
  )
  Aim { parts, whole }
}

fn median(mixes: [Mix], source: Source) -> Fraction {
  var sorted = copy mixes
  sorted.sort_with((a, b) => a.compare(b, source) < 0)
  (low, high) = (sorted[(sorted.size - 1) / 2], sorted[sorted.size / 2])
  low.share(source).add(high.share(source)).mul(Fraction.of(1, 2))
}

// Returns the most that the mix differs from the aim in any share.
pub fn Aim.gap(self, mix: Mix) -> Fraction {
  claim @is_within(mix, result.value())

  largest = @scaled_gap(mix.parts)
  gap = Fraction(largest, @whole.mul(mix.parts.sum()))
  proof bound_is_gap(self, mix, largest.value(), gap.value())
  gap
}

// This is the gap, times the aim's `whole` and the sum of the parts.
fn Aim.scaled_gap(self, parts: Vector) -> Integer {
  gaps = @offsets(parts)
  var largest = gaps.x.abs()
  for gap in [gaps.y.abs(), gaps.z.abs()] {
    if gap.compare(largest) > 0 { largest = gap }
  }

  largest
}

// How far each share is above the aim, scaled in the same way.
fn Aim.offsets(self, parts: Vector) -> Vector {
  parts.scale(@whole).add(@parts.scale(parts.sum().neg()))
}

// The *best* mix is the one with the least gap. Ties go to less desalination, then less
// groundwater.
fn Aim.best_of(self, mixes: [Mix]) -> Mix {
  require mixes.size > 0
  claim mixes.has(result)

  var best = mixes[0]
  for mix in mixes {
    if @prefers(mix, best) { best = mix }
  }

  best
}

fn Aim.prefers(self, mix: Mix, other: Mix) -> Bool {
  by_gap = @scaled_gap(mix.parts)
    .mul(other.parts.sum())
    .compare(@scaled_gap(other.parts).mul(mix.parts.sum()))
  (by_gap, mix.compare(other, :desalination), mix.compare(other, :groundwater)) < (0, 0, 0)
}
