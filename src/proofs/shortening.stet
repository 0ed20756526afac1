// Why shortening fits in the room that each round leaves for it.
part of shortening

// Two middles that are 69/100 of the last round's bound apart give mixes that are within 7/10 of
// it.
pub proof fn shortening_keeps_pace(
  round: Size,
  source: Source,
  middle: Mix,
  mix: Mix,
  other_middle: Mix,
  other: Mix,
) {
  require is_within_leeway(mix, middle, round), is_within_leeway(other, other_middle, round)
  require middle.takes(source)
    .minus(other_middle.takes(source))
    .at_most(spread_after(round).times(Ratio { above: 69, below: 100 }))
  claim mix.takes(source).minus(other.takes(source)).at_most(spread_after(round + 1))

  (a, b) = (mix.takes(source), middle.takes(source))
  (c, d) = (other_middle.takes(source), other.takes(source))
  gap = spread_after(round)
  leeway_is_small(round)
  chain(a.minus(b), leeway(round), slices(gap, 1))
  chain(c.minus(d), leeway(round), slices(gap, 1))
  gaps_add(a, b, c, gap, 1, 138)
  gaps_add(a, c, d, gap, 139, 1)
}

// That many 200ths of the gap.
spec fn slices(gap: Ratio, count: Int) -> Ratio { gap.times(Ratio { above: count, below: 200 }) }

proof fn leeway_is_small(round: Size) {
  claim leeway(round).at_most(slices(spread_after(round), 1))

  if round > 0 { leeway_is_small(round - 1) }
}

proof fn gaps_add(a: Ratio, b: Ratio, c: Ratio, gap: Ratio, first: Int, second: Int) {
  require a.minus(b).at_most(slices(gap, first)), b.minus(c).at_most(slices(gap, second))
  claim a.minus(c).at_most(slices(gap, first + second))

  // a - c is (a - b) - (c - b).
  (most, least) = (slices(gap, first), slices(gap, -second))
  minus_keeps_order(a.minus(b), c.minus(b), most, least)
  whole = a.minus(b).minus(c.minus(b))
  prove a.minus(c).equals(whole)
  prove most.minus(least).equals(slices(gap, first + second))
}
