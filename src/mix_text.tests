expect Mix.parse("1/2, 0.3,20%") == Mix.of(5, 3, 2)
expect Mix.parse("0,0,1") == Mix.of(0, 0, 7)
expect "{Mix.of(4, 2, 0)}" == "(2/3, 1/3, 0)"
expect Mix.of(4, 1, 1).percentages() == "(~66.67%, ~16.67%, ~16.67%)"

test "shares that don't add up to exactly one are refused" {
  expect Mix.parse("0.33,0.33,0.33") fails :wrong_total(total) and total == Fraction.of(99, 100)
  expect Mix.parse(each("0,0,0", "50,30,20", "1,0,0.000000000000000000000001")) fails :wrong_total(
    _
  )
}

test "a mix has three shares, and none is negative" {
  expect Mix.parse(each("", "1", "1/2,1/2", "1,0,0,0")) fails :not_three_shares
  expect Mix.parse(each("1,1/2,-1/2", "1,,0", "1,0,x")) fails :not_a_share
}

test "a mix's shares add up to one, and read back" (a: u32, b: u32, c: u32) {
  if a == 0 and b == 0 and c == 0 { return }
  mix = Mix.of(a, b, c)
  [first, second, third] = Source.all.map(source => mix.share(source)) else panic("three sources")
  expect Fraction.of(1, 1).sub(first).sub(second) == third
  expect first == Fraction.of(a, Int(a) + b + c)
  expect Mix.parse("{first},{second},{third}") == mix
}
