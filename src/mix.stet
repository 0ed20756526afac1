// A water supply mix: the shares of reservoirs, groundwater and desalination.
import big { Integer }
import ./fraction { Fraction, divide_exactly, gcd }
import ./ratio { Ratio, minus_keeps_order }
import ./vector { Limit, Vector }

pub type Source = reservoirs | groundwater | desalination

// A mix is kept as a ratio, such as 2 : 1 : 1, and each share is its part over the sum of the
// parts. So the shares can't fail to add up to one. The ratio is in lowest terms, so `==` compares
// values. It's frozen because every message and vote holds a copy.
pub type Mix { pub readonly parts: Frozen<Vector> }
  claim @parts.x.value() >= 0 and @parts.y.value() >= 0 and @parts.z.value() >= 0
  claim @parts.total() > 0

pub spec fn Mix.meets(self, limit: Limit) -> Bool { @parts.slack(limit) >= 0 }

pub spec fn all_meet(mixes: [Mix], limit: Limit) -> Bool {
  every mix in mixes { mix.meets(limit) }
}

// The share that it takes from the source.
pub spec fn Mix.takes(self, source: Source) -> Ratio {
  Ratio { above: part_of(@parts, source), below: @parts.total() }
}

// The sum of its shares, each times its weight.
pub spec fn Mix.weighed(self, weights: Vector) -> Ratio {
  Ratio { above: @parts.slack(weights.limit()), below: @parts.total() }
}

pub spec fn part_of(parts: Vector, source: Source) -> Int {
  match source {
    :reservoirs => parts.x.value()
    :groundwater => parts.y.value()
    :desalination => parts.z.value()
  }
}

pub spec fn Mix.has_ratio(self, parts: Vector) -> Bool {
  parts.total() > 0 and every source: Source {
    @takes(source).equals(Ratio { above: part_of(parts, source), below: parts.total() })
  }
}

// No two of the mixes differ by more than `gap` in their share of the source.
pub spec fn are_close(mixes: [Mix], source: Source, gap: Ratio) -> Bool {
  every a in mixes {
    every b in mixes { a.takes(source).minus(b.takes(source)).at_most(gap) }
  }
}

pub type MixError = not_three_shares | not_a_share | wrong_total(Fraction)

pub fn Mix.of_ratio(parts: Vector) -> Mix {
  require parts.x.sign() >= 0, parts.y.sign() >= 0, parts.z.sign() >= 0, parts.sum().sign() > 0
  claim result.has_ratio(parts)
  claim every limit: Limit {
    if parts.slack(limit) >= 0 { result.meets(limit) }
  }

  divisor = gcd(gcd(parts.x, parts.y), parts.z)
  Mix {
    parts: Frozen.of(Vector {
      x: divide_exactly(parts.x, divisor),
      y: divide_exactly(parts.y, divisor),
      z: divide_exactly(parts.z, divisor),
    }),
  }
}

pub fn Mix.of(reservoirs: Size, groundwater: Size, desalination: Size) -> Mix {
  Mix.of_ratio(Vector.of(reservoirs, groundwater, desalination))
}

// Gives desalination the steps that are left. Returns none if any share would be negative.
pub fn Mix.on_grid(reservoirs: Integer, groundwater: Integer, steps: Integer) -> Mix? {
  desalination = steps.sub(reservoirs).sub(groundwater)
  if reservoirs.sign() < 0 or groundwater.sign() < 0 or desalination.sign() < 0 { return none }
  Mix.of_ratio(Vector { x: reservoirs, y: groundwater, z: desalination })
}

pub fn Mix.rounded(self, steps: Integer) -> Mix? {
  Mix.on_grid(@share(:reservoirs).in_steps(steps), @share(:groundwater).in_steps(steps), steps)
}

// Reads three shares, as in 1/2,0.3,20%. It never rescales them, since a total that isn't one is
// more likely a typing mistake than what was meant.
pub fn Mix.parse(text: Str) -> Mix {
  [first, second, third] = text.split(',').list() else fail MixError.not_three_shares
  (parts, whole) = over_one_denominator(parse_share(first), parse_share(second), parse_share(third))
  if parts.sum() != whole { fail MixError.wrong_total(Fraction(parts.sum(), whole)) }
  Mix.of_ratio(parts)
}

// Returns the three numerators, and their denominator.
pub fn over_one_denominator(a: Fraction, b: Fraction, c: Fraction) -> (Vector, Integer) {
  parts = Vector {
    x: a.numerator.mul(b.denominator).mul(c.denominator),
    y: b.numerator.mul(a.denominator).mul(c.denominator),
    z: c.numerator.mul(a.denominator).mul(b.denominator),
  }

  (parts, a.denominator.mul(b.denominator).mul(c.denominator))
}

fn parse_share(text: Str) -> Fraction { Fraction.parse(text.trim()) else fail MixError.not_a_share }

pub fn Mix.share(self, source: Source) -> Fraction {
  claim result.value().equals(@takes(source))

  Fraction(@part(source), @parts.sum())
}

fn Mix.shares(self) -> [Fraction; 3] {
  // The shares that are printed are never negative, and add up to exactly one.
  claim is_whole(result[0], result[1], result[2])

  shares = [@share(:reservoirs), @share(:groundwater), @share(:desalination)]
  proof parts_make_whole(self, shares[0], shares[1], shares[2])
  shares
}

proof fn parts_make_whole(mix: Mix, first: Fraction, second: Fraction, third: Fraction) {
  require first.numerator.value() * mix.parts.total()
    == mix.parts.x.value() * first.denominator.value()
  require second.numerator.value() * mix.parts.total()
    == mix.parts.y.value() * second.denominator.value()
  require third.numerator.value() * mix.parts.total()
    == mix.parts.z.value() * third.denominator.value()
  claim is_whole(first, second, third)

  (a, b, c) = (first.numerator.value(), second.numerator.value(), third.numerator.value())
  (p, q, r) = (first.denominator.value(), second.denominator.value(), third.denominator.value())
  total = mix.parts.total()

  // Puts each share over the common denominator, so that the three equations can be added.
  big.multiply_both_sides(q * r, a * total, mix.parts.x.value() * p)
  big.multiply_both_sides(p * r, b * total, mix.parts.y.value() * q)
  big.multiply_both_sides(p * q, c * total, mix.parts.z.value() * r)
  prove (a * q * r + b * p * r + c * p * q) * total == p * q * r * total
}

spec fn is_whole(first: Fraction, second: Fraction, third: Fraction) -> Bool {
  (a, b, c) = (first.numerator.value(), second.numerator.value(), third.numerator.value())
  (p, q, r) = (first.denominator.value(), second.denominator.value(), third.denominator.value())
  a >= 0 and b >= 0 and c >= 0 and a * q * r + b * p * r + c * p * q == p * q * r
}

fn Mix.part(self, source: Source) -> read Integer {
  match source {
    :reservoirs => @parts.x
    :groundwater => @parts.y
    :desalination => @parts.z
  }
}

// Returns -1, 0 or 1, as this mix takes less from the source than `other`, as much, or more.
pub fn Mix.compare(self, other: Mix, source: Source) -> Int {
  claim (result <= 0) == @takes(source).at_most(other.takes(source))
  claim (result >= 0) == other.takes(source).at_most(@takes(source))

  @part(source).mul(other.parts.sum()).compare(other.part(source).mul(@parts.sum()))
}

// Returns how much more this mix takes from the source than `current` does, which may be negative.
pub fn Mix.change_from(self, current: Mix, source: Source) -> Fraction {
  claim current.takes(source).plus(result.value()).equals(@takes(source))

  (share, earlier) = (@share(source), current.share(source))
  change = share.sub(earlier)
  proof minus_keeps_order(share.value(), earlier.value(), @takes(source), current.takes(source))
  proof minus_keeps_order(@takes(source), current.takes(source), share.value(), earlier.value())
  prove change.value().equals(@takes(source).minus(current.takes(source)))
  change
}

// Gives each source the next one's share.
pub fn Mix.rotated(self) -> Mix {
  Mix.of_ratio(Vector { x: @parts.y, y: @parts.z, z: @parts.x })
}

pub fn Mix.percentages(self) -> Text { "({@shares().map(share => share.percent()).join(", ")})" }

pub Mix is Shown {
  fn text(self) -> Text { "({@shares().map(share => "{share}").join(", ")})" }
}

// The least and the most that some mixes take from one source.
pub data Range { low: Fraction, high: Fraction }

pub spec fn Range.holds(self, share: Ratio) -> Bool {
  @low.value().at_most(share) and share.at_most(@high.value())
}

pub fn Range.of(mixes: [Mix], source: Source) -> Range {
  require mixes.size > 0
  claim every mix in mixes { result.holds(mix.takes(source)) }
  claim any mix in mixes { result.low.value().equals(mix.takes(source)) }
  claim any mix in mixes { result.high.value().equals(mix.takes(source)) }

  var low = mixes[0], high = mixes[0]
  for at, mix in mixes {
    invariant mixes.has(low) and mixes.has(high)
    invariant every seen in mixes[..at] {
      low.takes(source).at_most(seen.takes(source))
        and seen.takes(source).at_most(high.takes(source))
    }

    if mix.compare(low, source) < 0 { low = mix }
    if mix.compare(high, source) > 0 { high = mix }
  }

  Range { low: low.share(source), high: high.share(source) }
}

pub fn Range.width(self) -> Fraction {
  claim result.value().equals(@high.value().minus(@low.value()))

  @high.sub(@low)
}

// Returns the most that any two of the mixes differ in any one share.
pub fn spread(mixes: [Mix]) -> Fraction {
  claim every source: Source { are_close(mixes, source, result.value()) }

  var widest = Fraction.of(0, 1)
  for at, source in Source.all {
    width = width_of(mixes, source)
    proof stay_close(mixes, source, width.value(), widest.value())
    prove every done in Source.all[..at] {
      if widest.value().at_most(width.value()) { are_close(mixes, done, width.value()) }
    }

    if width.exceeds(widest) { widest = width }
  }

  widest
}

pub fn agree_within(mixes: [Mix], gap: Fraction) -> Bool {
  claim every source: Source {
    if result { are_close(mixes, source, gap.value()) }
  }

  widest = spread(mixes)
  prove every source: Source {
    if widest.value().at_most(gap.value()) { are_close(mixes, source, gap.value()) }
  }

  not widest.exceeds(gap)
}

fn width_of(mixes: [Mix], source: Source) -> Fraction {
  claim are_close(mixes, source, result.value())

  range = Range.of(mixes, source)
  width = range.width()
  spec (low, high) = (range.low.value(), range.high.value())
  prove every a in mixes {
    every b in mixes {
      a.takes(source).minus(b.takes(source)).at_most(width.value())
    }
  } by {
    minus_keeps_order(a.takes(source), b.takes(source), high, low)
  }

  width
}

pub proof fn stay_close(mixes: [Mix], source: Source, gap: Ratio, wider: Ratio) {
  claim if are_close(mixes, source, gap) and gap.at_most(wider) { are_close(mixes, source, wider) }
}
