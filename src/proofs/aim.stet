// Why the nearest mix has the least gap in the area, and the choice is within two steps of it.
part of aim

// How far the mix is above the aim in that share.
spec fn Aim.offset(self, mix: Mix, source: Source) -> Ratio {
  mix.takes(source).minus(Ratio { above: part_of(@parts, source), below: @whole.value() })
}

// The sum of the mix's offsets, each times its weight. It's scaled as in `offsets`.
spec fn Aim.lead(self, mix: Mix, weights: Vector) -> Int {
  mix.parts.slack(weights.limit()) * @whole.value()
    - @parts.slack(weights.limit()) * mix.parts.total()
}

spec fn Aim.mean_offset(self, mix: Mix, weights: Vector, length: Int) -> Ratio {
  if length <= 0 { return Ratio { above: 0, below: 1 } }
  Ratio { above: @lead(mix, weights), below: length * @whole.value() * mix.parts.total() }
}

spec fn length_of(weights: Vector) -> Int {
  weights.x.value().abs() + weights.y.value().abs() + weights.z.value().abs()
}

proof fn bound_is_gap(aim: Aim, mix: Mix, largest: Int, gap: Ratio) {
  require gap.equals(Ratio { above: largest, below: aim.whole.value() * mix.parts.total() })
  require every source: Source { -largest <= aim.offset(mix, source).above <= largest }
  claim aim.is_within(mix, gap)

  exact = Ratio { above: largest, below: aim.whole.value() * mix.parts.total() }
  prove aim.is_within(mix, exact)
  stays_within(aim, mix, exact, gap)
}

proof fn stays_within(aim: Aim, mix: Mix, gap: Ratio, wider: Ratio) {
  claim if aim.is_within(mix, gap) and gap.at_most(wider) { aim.is_within(mix, wider) }
}

proof fn stays_within_two_steps(aim: Aim, mix: Mix, gap: Ratio, steps: Steps) {
  require aim.is_within(mix, gap)
  claim aim.is_within(mix, two_steps_past(gap, steps))

  prove gap.at_most(two_steps_past(gap, steps))
}

proof fn weighted_is_bounded(weight: Int, offset: Int, bound: Int) {
  require -bound <= offset <= bound
  claim weight * offset <= weight.abs() * bound
}

proof fn mean_is_within_gap(aim: Aim, mix: Mix, weights: Vector, gap: Ratio) {
  require aim.is_within(mix, gap), length_of(weights) > 0
  claim aim.mean_offset(mix, weights, length_of(weights)).at_most(gap)

  (x, y, z) = (
    aim.offset(mix, :reservoirs).above,
    aim.offset(mix, :groundwater).above,
    aim.offset(mix, :desalination).above,
  )
  limit = weights.limit()
  bound = gap.above * mix.parts.total() * aim.whole.value()
  prove aim.lead(mix, weights) == limit.x * x + limit.y * y + limit.z * z
  weighted_is_bounded(limit.x, x * gap.below, bound)
  weighted_is_bounded(limit.y, y * gap.below, bound)
  weighted_is_bounded(limit.z, z * gap.below, bound)
  prove aim.lead(mix, weights) * gap.below <= length_of(weights) * bound
}

proof fn means_keep_order(aim: Aim, low: Mix, high: Mix, weights: Vector, length: Int) {
  require low.weighed(weights).at_most(high.weighed(weights)), length > 0
  claim aim.mean_offset(low, weights, length).at_most(aim.mean_offset(high, weights, length))

  mul_monotonic(
    low.weighed(weights).above * high.parts.total(),
    high.weighed(weights).above * low.parts.total(),
    length * aim.whole.value() * aim.whole.value(),
  )
}

proof fn lowest_gives_bound(aim: Aim, area: Polygon, lowest: Mix, weights: Vector, bound: Ratio) {
  require length_of(weights) > 0, bound.equals(aim.mean_offset(lowest, weights, length_of(weights)))
  require every mix: Mix {
    if area.holds(mix) { lowest.weighed(weights).at_most(mix.weighed(weights)) }
  }

  claim aim.is_lower_bound(bound, area)

  length = length_of(weights)
  prove every mix: Mix {
    every gap: Ratio {
      if area.holds(mix) and aim.is_within(mix, gap) { bound.at_most(gap) }
    }
  } by {
    means_keep_order(aim, lowest, mix, weights, length)
    mean_is_within_gap(aim, mix, weights, gap)
    chain(bound, aim.mean_offset(lowest, weights, length), aim.mean_offset(mix, weights, length))
  }
}

proof fn near_bound_is_nearly_best(aim: Aim, mix: Mix, bound: Ratio, area: Polygon, steps: Steps) {
  require aim.is_lower_bound(bound, area), aim.is_within(mix, two_steps_past(bound, steps))
  claim aim.is_nearly_best(mix, area, steps)

  two_steps = Ratio { above: 2, below: steps }
  prove every other: Mix {
    every gap: Ratio {
      if area.holds(other) and aim.is_within(other, gap) {
        aim.is_within(mix, two_steps_past(gap, steps))
      }
    }
  } by {
    plus_keeps_order(bound, two_steps, gap, two_steps)
    stays_within(aim, mix, two_steps_past(bound, steps), two_steps_past(gap, steps))
  }
}

// The limit that a mix is at most `gap` past the aim in that direction.
spec fn Aim.no_further(self, direction: Vector, gap: Ratio) -> Limit {
  (way, scale) = (direction.limit(), @whole.value() * gap.below)
  reach = @parts.slack(way) * gap.below + gap.above * @whole.value()
  Limit { x: reach - way.x * scale, y: reach - way.y * scale, z: reach - way.z * scale }
}

// The direction is toward more of the source if the sign is 1, and less if it's -1.
spec fn points_along(direction: Vector, source: Source, sign: Int) -> Bool {
  every other: Source {
    part_of(direction, other) == if other == source { sign } else { 0 }
  }
}

proof fn fence_bounds_offset(
  aim: Aim,
  mix: Mix,
  gap: Ratio,
  direction: Vector,
  source: Source,
  sign: Int,
) {
  require points_along(direction, source, sign), mix.meets(aim.no_further(direction, gap))
  claim sign * aim.offset(mix, source).above * gap.below
    <= gap.above * aim.offset(mix, source).below

  prove aim.lead(mix, direction) == sign * aim.offset(mix, source).above by { cases source }
  prove mix.parts.slack(aim.no_further(direction, gap))
    == gap.above * aim.whole.value() * mix.parts.total() - aim.lead(mix, direction) * gap.below
}

proof fn fences_close_in(aim: Aim, mix: Mix, gap: Ratio, ways: [Vector]) {
  require ways.size == 6, every way in ways { mix.meets(aim.no_further(way, gap)) }
  require every at, source in Source.all {
    points_along(ways[2 * at], source, 1) and points_along(ways[2 * at + 1], source, -1)
  }

  claim aim.is_within(mix, gap)

  fence_bounds_offset(aim, mix, gap, ways[0], :reservoirs, 1)
  fence_bounds_offset(aim, mix, gap, ways[1], :reservoirs, -1)
  fence_bounds_offset(aim, mix, gap, ways[2], :groundwater, 1)
  fence_bounds_offset(aim, mix, gap, ways[3], :groundwater, -1)
  fence_bounds_offset(aim, mix, gap, ways[4], :desalination, 1)
  fence_bounds_offset(aim, mix, gap, ways[5], :desalination, -1)
}
