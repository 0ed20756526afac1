// Exact fractions of any size.
import big { Integer }
import ./ratio { Ratio }

// Always in lowest terms, so `==` compares values.
pub type Fraction { pub readonly numerator: Integer, pub readonly denominator: Integer }
  claim @denominator.value() > 0

pub spec fn Fraction.value(self) -> Ratio {
  Ratio { above: @numerator.value(), below: @denominator.value() }
}

pub fn Fraction.new(numerator: Integer, denominator: Integer) -> Fraction {
  require denominator.sign() > 0
  claim result.numerator.value() * denominator.value()
    == numerator.value() * result.denominator.value()

  divisor = gcd(numerator, denominator)
  Fraction {
    numerator: divide_exactly(numerator, divisor),
    denominator: divide_exactly(denominator, divisor),
  }
}

pub fn Fraction.of(numerator: Int, denominator: Int) -> Fraction {
  require denominator > 0
  claim result.value().equals(Ratio { above: numerator, below: denominator })

  Fraction(Integer.from_int(numerator), Integer.from_int(denominator))
}

// Reads a number that isn't negative, written as in 1/4, 0.25 or 25%.
pub fn Fraction.parse(text: Str) -> Fraction? {
  if text.strip_suffix("%") is some(percent) {
    return (try parse_decimal(percent)).mul(Fraction.of(1, 100))
  }

  (above, some(below)) = text.cut('/') else return parse_decimal(text)
  denominator = try parse_digits(below)
  if denominator.is_zero() { return none }
  Fraction(try parse_digits(above), denominator)
}

fn parse_decimal(text: Str) -> Fraction? {
  (whole, after_point) = text.cut('.')
  places = after_point else ""
  Fraction(try parse_digits("{whole}{places}"), Integer.from_int(10).pow(places.size))
}

fn parse_digits(text: Str) -> Integer? {
  (try big.Nat.parse_decimal(text, max_digits: text.size)).to_integer()
}

pub fn Fraction.add(self, other: Fraction) -> Fraction {
  claim result.value().equals(@value().plus(other.value()))

  Fraction(
    @numerator.mul(other.denominator).add(other.numerator.mul(@denominator)),
    @denominator.mul(other.denominator),
  )
}

pub fn Fraction.sub(self, other: Fraction) -> Fraction {
  claim result.value().equals(@value().minus(other.value()))

  Fraction(
    @numerator.mul(other.denominator).sub(other.numerator.mul(@denominator)),
    @denominator.mul(other.denominator),
  )
}

pub fn Fraction.mul(self, other: Fraction) -> Fraction {
  claim result.value().equals(@value().times(other.value()))

  Fraction(@numerator.mul(other.numerator), @denominator.mul(other.denominator))
}

pub fn Fraction.exceeds(self, other: Fraction) -> Bool {
  claim result == not @value().at_most(other.value())

  @numerator.mul(other.denominator).compare(other.numerator.mul(@denominator)) > 0
}

// Returns the nearest whole number of steps, where there are `steps` of them in 1.
pub fn Fraction.in_steps(self, steps: Integer) -> Integer {
  @numerator.mul(steps).div_rounded(@denominator, :half_even) else panic("a denominator isn't 0")
}

// Rounds to two places, and begins with ~ if that changed the number, as in 12.5% and ~33.33%.
pub fn Fraction.percent(self, sign: Str = "") -> Text {
  require @numerator.sign() >= 0

  steps = Integer.from_int(10_000)
  rounded = @in_steps(steps)
  mark = if Fraction(rounded, steps) == self { "" } else { "~" }
  digits = rounded.decimal().pad_start(3, '0')
  number = "{digits[..digits.size - 2]}.{digits[digits.size - 2..]}"
  "{mark}{sign}{number.trim_suffix("0").trim_suffix("0").trim_suffix(".")}%"
}

// The sign is the exact number's, so one that's too small to show reads ~+0% or ~-0%.
pub fn Fraction.signed_percent(self) -> Text { @abs().percent(@sign()) }

pub fn Fraction.signed_text(self) -> Text { "{@sign()}{@abs()}" }

fn Fraction.sign(self) -> Text {
  if @numerator.is_zero() { "" } else if @numerator.negative { "-" } else { "+" }
}

fn Fraction.abs(self) -> Fraction { Fraction { ..self, numerator: @numerator.abs() } }

pub Fraction is Shown {
  fn text(self) -> Text {
    if @denominator.to_int() == 1 { "{@numerator}" } else { "{@numerator}/{@denominator}" }
  }
}

pub fn gcd(a: Integer, b: Integer) -> Integer {
  claim result.value() >= 0

  a.magnitude.gcd(b.magnitude).to_integer()
}

pub fn divide_exactly(number: Integer, divisor: Integer) -> Integer {
  claim divisor.value() != 0 and result.value() * divisor.value() == number.value()

  division = number.div_rem_floor(divisor) else panic("the divisor is 0")
  if not division.remainder.is_zero() { panic("the divisor leaves a remainder") }
  division.quotient
}
