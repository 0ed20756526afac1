test "a fraction can be written in three ways" {
  expect Fraction.parse(each("1/4", "25/100", "0.25", ".250", "25%", "25.0%")) == Fraction.of(1, 4)
}

test "anything else is refused" {
  text =
    each("", ".", "%", "/", "1/", "/2", "1/0", "-1/2", "+1", "1/2%", "0.5/2", "1.2.3", " 1", "1e2")
  expect Fraction.parse(text) is none
}

test "a long number loses no digits" {
  text = "1/1{"0".repeat(6000)}"
  expect Fraction.parse(text).map(number => "{number}") == text
}

test "what is printed reads back" (numerator: u32, denominator: u32) {
  number = Fraction.of(numerator, Int(denominator) + 1)
  expect Fraction.parse("{number}") == number
}

expect "{Fraction.of(6, 8)} {Fraction.of(0, 8)} {Fraction.of(8, 8)}" == "3/4 0 1"
expect Fraction.of(1, 2).sub(Fraction.of(1, 3)) == Fraction.of(1, 6)
expect Fraction.of(1, 2).exceeds(Fraction.of(1, 3))
expect not Fraction.of(1, 2).exceeds(Fraction.of(2, 4))

test "a percentage is marked if it was rounded" {
  expect Fraction.of(0, 1).percent() == "0%"
  expect Fraction.of(1, 1).percent() == "100%"
  expect Fraction.of(1, 8).percent() == "12.5%"
  expect Fraction.of(1, 10_000).percent() == "0.01%"
  expect Fraction.of(2, 3).percent() == "~66.67%"
  expect Fraction.of(1, 1_000_000).percent() == "~0%"
}

test "a signed number has its sign after any ~, and only an exact zero has none" {
  (number, percent, text) = each(
    (Fraction.of(1, 50), "+2%", "+1/50"),
    (Fraction.of(-1, 1), "-100%", "-1"),
    (Fraction.of(0, 1), "0%", "0"),
    (Fraction.of(-1, 75), "~-1.33%", "-1/75"),
    (Fraction.of(1, 1_000_000), "~+0%", "+1/1000000"),
    (Fraction.of(-1, 1_000_000), "~-0%", "-1/1000000"),
  )
  expect number.signed_percent() == percent and number.signed_text() == text
}
