test "the spread is the widest gap in any share" {
  expect spread([Mix.of(1, 2, 3)]) == Fraction.of(0, 1)
  expect spread([Mix.of(5, 4, 1), Mix.of(3, 3, 4), Mix.of(4, 4, 2)]) == Fraction.of(3, 10)
}
