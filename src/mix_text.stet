// How a mix is read from the command line, and how it's printed.
part of mix

pub type MixError = not_three_shares | not_a_share | wrong_total(Fraction)

// Reads three shares, as in 1/2,0.3,20%. It never rescales them, since a total that isn't one is
// more likely a typing mistake than what was meant.
pub fn Mix.parse(text: Str) -> Mix {
  [first, second, third] = text.split(',').list() else fail MixError.not_three_shares
  (parts, whole) = over_one_denominator(parse_share(first), parse_share(second), parse_share(third))
  if parts.sum() != whole { fail MixError.wrong_total(Fraction(parts.sum(), whole)) }
  Mix.of_ratio(parts)
}

fn parse_share(text: Str) -> Fraction { Fraction.parse(text.trim()) else fail MixError.not_a_share }

pub fn Mix.percentages(self) -> Text { "({@shares().map(share => share.percent()).join(", ")})" }

pub Mix is Shown {
  fn text(self) -> Text { "({@shares().map(share => "{share}").join(", ")})" }
}

fn Mix.shares(self) -> [Fraction; 3] {
  // The shares that are printed are never negative, and add up to exactly one.
  claim is_whole(result[0], result[1], result[2])

  shares = [@share(:reservoirs), @share(:groundwater), @share(:desalination)]
  proof parts_make_whole(self, shares[0], shares[1], shares[2])
  shares
}

spec fn is_whole(first: Fraction, second: Fraction, third: Fraction) -> Bool {
  (a, b, c) = (first.numerator.value(), second.numerator.value(), third.numerator.value())
  (p, q, r) = (first.denominator.value(), second.denominator.value(), third.denominator.value())
  a >= 0 and b >= 0 and c >= 0 and a * q * r + b * p * r + c * p * q == p * q * r
}
