// Why a mix's shares add up to one, and survive scaling its parts.
part of mix

proof fn parts_make_whole(mix: Mix, first: Fraction, second: Fraction, third: Fraction) {
  require first.numerator.value() * mix.parts.total()
    == mix.parts.x.value() * first.denominator.value()
  require second.numerator.value() * mix.parts.total()
    == mix.parts.y.value() * second.denominator.value()
  require third.numerator.value() * mix.parts.total()
    == mix.parts.z.value() * third.denominator.value()
  claim is_whole(first, second, third)

  (a, b, c) = (first.numerator.value(), second.numerator.value(), third.numerator.value())
  (p, q, r) = (first.denominator.value(), second.denominator.value(), third.denominator.value())
  total = mix.parts.total()

  // Puts each share over the common denominator, so that the three equations can be added.
  big.multiply_both_sides(q * r, a * total, mix.parts.x.value() * p)
  big.multiply_both_sides(p * r, b * total, mix.parts.y.value() * q)
  big.multiply_both_sides(p * q, c * total, mix.parts.z.value() * r)
  prove (a * q * r + b * p * r + c * p * q) * total == p * q * r * total
}

proof fn scaling_keeps_ratio(mix: Mix, point: Vector, scaled: Vector, factor: Int) {
  require mix.has_ratio(point), factor > 0
  require scaled.x.value() == point.x.value() * factor,
    scaled.y.value() == point.y.value() * factor,
    scaled.z.value() == point.z.value() * factor
  claim mix.has_ratio(scaled)
}
