fn square() -> Record {
  [Mix.of(0, 0, 4), Mix.of(2, 0, 2), Mix.of(2, 2, 0), Mix.of(0, 2, 2)]
}

fn all_at(mix: Mix) -> Record { List.filled(5, mix) }

test "a missing node is a known liar, so there's less doubt about the rest" {
  last = all_at(Mix.of(0, 0, 1))
  doubted = Plan(square() + [Mix.of(1, 1, 2)], last, 1, 4)
  expect doubted.missing.is_empty() and doubted.area.corners == [Mix.of(1, 1, 2)]

  trusted = Plan(square() + [none], last, 1, 4)
  expect trusted.missing == [4] and trusted.area.corners.size == 4
  expect trusted.mix == Mix.of(0, 0, 1) and trusted.blends.size == 1
}

test "the aim counts a known liar, and a node that's only missing at the end isn't one" {
  (low, high) = (Mix.of(1, 0, 3), Mix.of(2, 0, 2))
  plan = Plan(square() + [none], [none, low, low, high, high], 1, 8)
  expect plan.missing == [4] and plan.mix == Mix.of(3, 0, 5) and plan.gap == Fraction.of(0, 1)
}

test "a plan is in steps only if every share is" {
  (mix, steps, is_in_steps) = each(
    (Mix.of(1, 1, 2), 4, true),
    (Mix.of(1, 1, 2), 2, false),
    (Mix.of(2, 1, 1), 2, false),
    (Mix.of(1, 1, 0), 3, false),
    (Mix.of(0, 0, 1), 1, true),
  )
  plan = Plan(all_at(mix), all_at(mix), 1, steps)
  expect plan.mix == mix and plan.is_in_steps() == is_in_steps
}
