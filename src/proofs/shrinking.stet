// Why the nodes' middles leave at most 69/100 of the spread.
part of middle

// Two nodes that move fairly, in areas that overlap, end at most 69/100 as far apart as the last
// round's honest mixes were.
pub proof fn round_shrinks_gap(
  last: [Mix],
  source: Source,
  gap: Ratio,
  area: [Mix],
  mix: Mix,
  other_area: [Mix],
  other: Mix,
) {
  require are_close(last, source, gap), reaches_down_to(area, other_area, source)
  require is_fair_move(last, area, mix), is_fair_move(last, other_area, other)
  claim mix.takes(source)
    .minus(other.takes(source))
    .at_most(gap.times(Ratio { above: 69, below: 100 }))

  if extremes(mix, area, source) is some((low, high))
      and extremes(other, other_area, source) is some((other_low, other_high)) {
    // One step for each node.
    prove are_extremes(low, high, area, source) by {
      unfold is_central_between(mix, low, high, area, source)
    }

    prove are_extremes(other_low, other_high, other_area, source) by {
      unfold is_central_between(other, other_low, other_high, other_area, source)
    }

    prove low.takes(source).at_most(other_high.takes(source)) by {
      if area.first_where(a => any b in other_area { a.takes(source).at_most(b.takes(source)) })
            is some(a)
          and other_area.first_where(b => a.takes(source).at_most(b.takes(source))) is some(b) {
        chain(low.takes(source), a.takes(source), b.takes(source))
        chain(low.takes(source), b.takes(source), other_high.takes(source))
      }
    }

    polygon_is_no_wider(last, source, gap, high, other_low)
    ranges_pull_together(
      mix.takes(source),
      low.takes(source),
      high.takes(source),
      other.takes(source),
      other_low.takes(source),
      other_high.takes(source),
      gap,
    )
  }
}

spec fn extremes(mix: Mix, corners: [Mix], source: Source) -> (Mix, Mix)? {
  claim if is_central_among(mix, corners, source) {
    result is some((low, high))
      and corners.has(low)
      and corners.has(high)
      and is_central_between(mix, low, high, corners, source)
  }

  low = try corners.first_where(least => any most in corners {
    is_central_between(mix, least, most, corners, source)
  })

  high = try corners.first_where(most => is_central_between(mix, low, most, corners, source))
  (low, high)
}

// Two mixes within the polygon of some others are no further apart than those are.
proof fn polygon_is_no_wider(last: [Mix], source: Source, gap: Ratio, high: Mix, low: Mix) {
  require are_close(last, source, gap)
  require every limit: Limit {
    if all_meet(last, limit) { high.meets(limit) and low.meets(limit) }
  }

  claim high.takes(source).minus(low.takes(source)).at_most(gap)

  lowest = high.takes(source).minus(gap)
  prove every b in last { b.meets(at_least(source, lowest)) } by {
    highest = Ratio {
      above: b.takes(source).above * gap.below + gap.above * b.takes(source).below,
      below: b.takes(source).below * gap.below,
    }

    prove every a in last { a.meets(at_most(source, highest)) } by {
      prove a.takes(source).minus(b.takes(source)).at_most(gap)
      limits_bound_shares(a, source, highest)
    }

    limits_bound_shares(high, source, highest)
    limits_bound_shares(b, source, lowest)
  }

  limits_bound_shares(low, source, lowest)
}

spec fn at_most(source: Source, share: Ratio) -> Limit {
  (all, own) = (share.above, share.above - share.below)
  match source {
    :reservoirs => Limit { x: own, y: all, z: all }
    :groundwater => Limit { x: all, y: own, z: all }
    :desalination => Limit { x: all, y: all, z: own }
  }
}

spec fn at_least(source: Source, share: Ratio) -> Limit {
  limit = at_most(source, share)
  Limit { x: -limit.x, y: -limit.y, z: -limit.z }
}

proof fn limits_bound_shares(mix: Mix, source: Source, share: Ratio) {
  claim mix.meets(at_most(source, share)) == mix.takes(source).at_most(share)
  claim mix.meets(at_least(source, share)) == share.at_most(mix.takes(source))
}

proof fn ranges_pull_together(
  share: Ratio,
  low: Ratio,
  high: Ratio,
  other: Ratio,
  other_low: Ratio,
  other_high: Ratio,
  gap: Ratio,
) {
  require is_well_inside(share, low, high), is_well_inside(other, other_low, other_high)
  require low.at_most(other_high), high.minus(other_low).at_most(gap)
  claim share.minus(other).at_most(gap.times(Ratio { above: 69, below: 100 }))

  // Each share is held 31/100 of the way toward the overlap, where those 31/100 cancel out.
  (most, least) = (inner_end(high, low), inner_end(other_low, other_high))
  prove share.at_most(most) by { between_inner_ends(share, low, high) }
  prove least.at_most(other) by { between_inner_ends(other, other_low, other_high) }
  minus_keeps_order(share, other, most, least)
  inner_ends_differ(high, low, other_low, other_high)
  part = Ratio { above: 69, below: 100 }
  times_keeps_order(high.minus(other_low), gap, part)
  chain(share.minus(other), most.minus(least), high.minus(other_low).times(part))
  chain(share.minus(other), high.minus(other_low).times(part), gap.times(part))
}

// One end of a range, moved 31/100 of the way toward the other.
spec fn inner_end(near: Ratio, far: Ratio) -> Ratio {
  Ratio {
    above: 69 * near.above * far.below + 31 * far.above * near.below,
    below: 100 * near.below * far.below,
  }
}

proof fn between_inner_ends(share: Ratio, low: Ratio, high: Ratio) {
  require is_well_inside(share, low, high)
  claim inner_end(low, high).at_most(share) and share.at_most(inner_end(high, low))

  (most, least) = (inner_end(high, low), inner_end(low, high))
  gap = high.minus(low).times(Ratio { above: 31, below: 100 })
  (over, under) = (high.minus(share), share.minus(low))

  // One step for each end of the range.
  prove over.above * gap.below - gap.above * over.below
    == high.below * (most.above * share.below - share.above * most.below)
  prove under.above * gap.below - gap.above * under.below
    == low.below * (share.above * least.below - least.above * share.below)
}

proof fn inner_ends_differ(a: Ratio, small: Ratio, b: Ratio, large: Ratio) {
  require small.at_most(large)
  claim inner_end(a, small)
    .minus(inner_end(b, large))
    .at_most(a.minus(b).times(Ratio { above: 69, below: 100 }))
}

proof fn one_more_round(rounds: Int, last: Ratio, next: Ratio) {
  require rounds >= 0,
    spread_after(rounds).at_most(last),
    next.equals(last.times(kept_each_round.value()))
  claim spread_after(rounds + 1).at_most(next)
}
