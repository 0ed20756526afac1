// A water supply mix: the shares of reservoirs, groundwater and desalination.
import big { Integer }
import ./fraction { Fraction, divide_exactly, gcd }
import ./vector { Limit, Vector }

pub type Source = reservoirs | groundwater | desalination

// A mix is kept as a ratio, such as 2 : 1 : 1, and each share is its part over the sum of the
// parts. So the shares can't fail to add up to one. The ratio is in lowest terms, so `==` compares
// values. It's frozen because every message and vote holds a copy.
pub type Mix { pub readonly parts: Frozen<Vector> }
  claim @parts.x.value() >= 0 and @parts.y.value() >= 0 and @parts.z.value() >= 0
  claim @parts.total() > 0

pub spec fn Mix.meets(self, limit: Limit) -> Bool { @parts.slack(limit) >= 0 }

pub spec fn all_meet(mixes: [Mix], limit: Limit) -> Bool {
  every mix in mixes { mix.meets(limit) }
}

pub type MixError = not_three_shares | not_a_share | wrong_total(Fraction)

pub fn Mix.of_ratio(parts: Vector) -> Mix {
  require parts.x.sign() >= 0, parts.y.sign() >= 0, parts.z.sign() >= 0, parts.sum().sign() > 0
  claim every limit: Limit {
    if parts.slack(limit) >= 0 { result.meets(limit) }
  }

  divisor = gcd(gcd(parts.x, parts.y), parts.z)
  Mix {
    parts: Frozen.of(Vector {
      x: divide_exactly(parts.x, divisor),
      y: divide_exactly(parts.y, divisor),
      z: divide_exactly(parts.z, divisor),
    }),
  }
}

pub fn Mix.of(reservoirs: Size, groundwater: Size, desalination: Size) -> Mix {
  Mix.of_ratio(Vector.of(reservoirs, groundwater, desalination))
}

// Reads three shares, as in 1/2,0.3,20%. It never rescales them, since a total that isn't one is
// more likely a typing mistake than a plan.
pub fn Mix.parse(text: Str) -> Mix {
  [first, second, third] = text.split(',').list() else fail MixError.not_three_shares
  (a, b, c) = (parse_share(first), parse_share(second), parse_share(third))
  parts = Vector {
    x: a.numerator.mul(b.denominator).mul(c.denominator),
    y: b.numerator.mul(a.denominator).mul(c.denominator),
    z: c.numerator.mul(a.denominator).mul(b.denominator),
  }

  whole = a.denominator.mul(b.denominator).mul(c.denominator)
  if parts.sum() != whole { fail MixError.wrong_total(Fraction(parts.sum(), whole)) }
  Mix.of_ratio(parts)
}

fn parse_share(text: Str) -> Fraction { Fraction.parse(text.trim()) else fail MixError.not_a_share }

pub fn Mix.share(self, source: Source) -> Fraction { Fraction(@part(source), @parts.sum()) }

fn Mix.shares(self) -> [Fraction; 3] {
  // The shares that are printed are never negative, and add up to exactly one.
  claim is_whole(result[0], result[1], result[2])

  shares = [@share(:reservoirs), @share(:groundwater), @share(:desalination)]
  proof parts_make_whole(self, shares[0], shares[1], shares[2])
  shares
}

proof fn parts_make_whole(mix: Mix, first: Fraction, second: Fraction, third: Fraction) {
  require first.numerator.value() * mix.parts.total()
    == mix.parts.x.value() * first.denominator.value()
  require second.numerator.value() * mix.parts.total()
    == mix.parts.y.value() * second.denominator.value()
  require third.numerator.value() * mix.parts.total()
    == mix.parts.z.value() * third.denominator.value()
  claim is_whole(first, second, third)

  (a, b, c) = (first.numerator.value(), second.numerator.value(), third.numerator.value())
  (p, q, r) = (first.denominator.value(), second.denominator.value(), third.denominator.value())
  total = mix.parts.total()

  // Puts each share over the common denominator, so that the three equations can be added.
  big.multiply_both_sides(q * r, a * total, mix.parts.x.value() * p)
  big.multiply_both_sides(p * r, b * total, mix.parts.y.value() * q)
  big.multiply_both_sides(p * q, c * total, mix.parts.z.value() * r)
  prove (a * q * r + b * p * r + c * p * q) * total == p * q * r * total
}

spec fn is_whole(first: Fraction, second: Fraction, third: Fraction) -> Bool {
  (a, b, c) = (first.numerator.value(), second.numerator.value(), third.numerator.value())
  (p, q, r) = (first.denominator.value(), second.denominator.value(), third.denominator.value())
  a >= 0 and b >= 0 and c >= 0 and a * q * r + b * p * r + c * p * q == p * q * r
}

fn Mix.part(self, source: Source) -> read Integer {
  match source {
    :reservoirs => @parts.x
    :groundwater => @parts.y
    :desalination => @parts.z
  }
}

// Returns -1, 0 or 1, as this mix takes less from the source than `other`, as much, or more.
pub fn Mix.compare(self, other: Mix, source: Source) -> Int {
  @part(source).mul(other.parts.sum()).compare(other.part(source).mul(@parts.sum()))
}

// Gives each source the next one's share.
pub fn Mix.rotated(self) -> Mix {
  Mix.of_ratio(Vector { x: @parts.y, y: @parts.z, z: @parts.x })
}

pub fn Mix.percentages(self) -> Text { "({@shares().map(share => share.percent()).join(", ")})" }

pub Mix is Shown {
  fn text(self) -> Text { "({@shares().map(share => "{share}").join(", ")})" }
}

// The least and the most that some mixes take from one source.
pub data Range { low: Fraction, high: Fraction }

pub fn Range.of(mixes: [Mix], source: Source) -> Range {
  require mixes.size > 0

  var low = mixes[0], high = mixes[0]
  for mix in mixes {
    if mix.compare(low, source) < 0 { low = mix }
    if mix.compare(high, source) > 0 { high = mix }
  }

  Range { low: low.share(source), high: high.share(source) }
}

pub fn Range.width(self) -> Fraction { @high.sub(@low) }

// Returns the most that any two of the mixes differ in any one share.
pub fn spread(mixes: [Mix]) -> Fraction {
  var widest = Fraction.of(0, 1)
  for source in Source.all {
    width = Range.of(mixes, source).width()
    if width.exceeds(widest) { widest = width }
  }

  widest
}
