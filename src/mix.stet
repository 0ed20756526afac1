// A water supply mix: the shares of reservoirs, groundwater and desalination.
part mix_text, proofs/mix

import big { Integer }
import ./fraction { Fraction, divide_exactly, gcd }
import ./ratio { Ratio, minus_keeps_order }
import ./vector { Limit, Vector, over_one_denominator }

pub type Source = reservoirs | groundwater | desalination

// A mix is kept as a ratio, such as 2 : 1 : 1, and each share is its part over the sum of the
// parts. So the shares can't fail to add up to one. The ratio is in lowest terms, so `==` compares
// values. It's frozen because every message and vote holds a copy.
pub type Mix { pub readonly parts: Frozen<Vector> }
  claim @parts.x.value() >= 0 and @parts.y.value() >= 0 and @parts.z.value() >= 0
  claim @parts.total() > 0

pub spec fn Mix.meets(self, limit: Limit) -> Bool { @parts.slack(limit) >= 0 }

pub spec fn all_meet(mixes: [Mix], limit: Limit) -> Bool {
  every mix in mixes { mix.meets(limit) }
}

// The share that it takes from the source.
pub spec fn Mix.takes(self, source: Source) -> Ratio {
  Ratio { above: part_of(@parts, source), below: @parts.total() }
}

// The sum of its shares, each times its weight.
pub spec fn Mix.weighed(self, weights: Vector) -> Ratio {
  Ratio { above: @parts.slack(weights.limit()), below: @parts.total() }
}

pub spec fn part_of(parts: Vector, source: Source) -> Int {
  match source {
    :reservoirs => parts.x.value()
    :groundwater => parts.y.value()
    :desalination => parts.z.value()
  }
}

pub spec fn Mix.has_ratio(self, parts: Vector) -> Bool {
  parts.total() > 0 and every source: Source {
    @takes(source).equals(Ratio { above: part_of(parts, source), below: parts.total() })
  }
}

pub fn Mix.of_ratio(parts: Vector) -> Mix {
  require parts.x.sign() >= 0, parts.y.sign() >= 0, parts.z.sign() >= 0, parts.sum().sign() > 0
  claim result.has_ratio(parts)
  claim every limit: Limit {
    if parts.slack(limit) >= 0 { result.meets(limit) }
  }

  divisor = gcd(gcd(parts.x, parts.y), parts.z)
  Mix {
    parts: Frozen.of(Vector {
      x: divide_exactly(parts.x, divisor),
      y: divide_exactly(parts.y, divisor),
      z: divide_exactly(parts.z, divisor),
    }),
  }
}

pub fn Mix.of(reservoirs: Size, groundwater: Size, desalination: Size) -> Mix {
  Mix.of_ratio(Vector.of(reservoirs, groundwater, desalination))
}

pub fn Mix.share(self, source: Source) -> Fraction {
  claim result.value().equals(@takes(source))

  Fraction(@part(source), @parts.sum())
}

fn Mix.part(self, source: Source) -> read Integer {
  match source {
    :reservoirs => @parts.x
    :groundwater => @parts.y
    :desalination => @parts.z
  }
}

// Returns -1, 0 or 1, as this mix takes less from the source than `other`, as much, or more.
pub fn Mix.compare(self, other: Mix, source: Source) -> Int {
  claim (result <= 0) == @takes(source).at_most(other.takes(source))
  claim (result >= 0) == other.takes(source).at_most(@takes(source))

  @part(source).mul(other.parts.sum()).compare(other.part(source).mul(@parts.sum()))
}

// Returns how much more this mix takes from the source than `current` does, which may be negative.
pub fn Mix.change_from(self, current: Mix, source: Source) -> Fraction {
  claim current.takes(source).plus(result.value()).equals(@takes(source))

  (share, earlier) = (@share(source), current.share(source))
  change = share.sub(earlier)
  proof minus_keeps_order(share.value(), earlier.value(), @takes(source), current.takes(source))
  proof minus_keeps_order(@takes(source), current.takes(source), share.value(), earlier.value())
  prove change.value().equals(@takes(source).minus(current.takes(source)))
  change
}

// Gives each source the next one's share.
pub fn Mix.rotated(self) -> Mix {
  Mix.of_ratio(Vector { x: @parts.y, y: @parts.z, z: @parts.x })
}

// Puts the mixes over a common denominator.
pub fn with_equal_sums(mixes: [Mix]) -> List<Vector> {
  claim result.size == mixes.size
  claim every point in result { point.total() == result[0].total() }
  claim every at, mix in mixes { mix.has_ratio(result[at]) }
  claim every limit: Limit {
    if all_meet(mixes, limit) {
      every point in result { point.slack(limit) >= 0 }
    }
  }

  var points = List<Vector>(), sum = Integer.from_int(1)
  for at, mix in mixes {
    invariant points.size == at and every done in 0..at { mixes[done].has_ratio(points[done]) }
    invariant sum.value() > 0 and every point in points { point.total() == sum.value() }

    factor = mix.parts.sum()
    spec unscaled = points
    points = points.map(point => point.scale(factor))
    prove every done in 0..at { mixes[done].has_ratio(points[done]) } by {
      scaling_keeps_ratio(mixes[done], unscaled[done], points[done], factor.value())
    }

    points.push(mix.parts.scale(sum))
    proof scaling_keeps_ratio(mix, mix.parts, points[at], sum.value())
    sum = sum.mul(factor)
  }

  points
}
