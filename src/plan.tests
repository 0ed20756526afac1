import ./fixtures { square }

// Four nodes propose the corners of the square.
fn square_and(fifth: Mix?) -> Record { square().map(mix => some(mix)) + [fifth] }

fn all_at(mix: Mix) -> Record { List.filled(5, mix) }

test "a missing node is a known liar, so there's less doubt about the rest" {
  last = all_at(Mix.of(0, 0, 1))
  doubted = Plan(square_and(Mix.of(1, 1, 2)), last, 1, Request { steps: 4 })
  expect doubted.missing.is_empty() and doubted.area.corners == [Mix.of(1, 1, 2)]

  trusted = Plan(square_and(none), last, 1, Request { steps: 4 })
  expect trusted.missing == [4] and trusted.area.corners.size == 4
  expect trusted.mix == Mix.of(0, 0, 1) and trusted.blends.size == 1
}

test "the aim counts a known liar, and a node that's only missing at the end isn't one" {
  (low, high) = (Mix.of(1, 0, 3), Mix.of(2, 0, 2))
  plan = Plan(square_and(none), [none, low, low, high, high], 1, Request { steps: 8 })
  expect plan.missing == [4] and plan.mix == Mix.of(3, 0, 5) and plan.gap == Fraction.of(0, 1)
}

test "a plan is in steps only if every share is" {
  (mix, steps, is_in_steps) = each(
    (Mix.of(1, 1, 2), 4, true),
    (Mix.of(1, 1, 2), 2, false),
    (Mix.of(2, 1, 1), 2, false),
    (Mix.of(1, 1, 0), 3, false),
    (Mix.of(0, 0, 1), 1, true),
  )
  plan = Plan(all_at(mix), all_at(mix), 1, Request { steps })
  expect plan.mix == mix and plan.is_in_steps() == is_in_steps
}

// The whole square is backed, and the step is 10%.
fn plan_in_square(aim: Mix, current: Mix?) -> Plan {
  Plan(square_and(none), all_at(aim), 1, Request { steps: 10, current })
}

test "a current mix within one step is kept, with its own gap and blends" {
  (current, percent_off, is_in_steps) = each(
    (Mix.of(30, 30, 40), 0, true),
    (Mix.of(40, 20, 40), 10, true),
    (Mix.of(35, 35, 30), 10, false),
    (Mix.of(31, 32, 37), 3, false),
  )
  plan = plan_in_square(Mix.of(30, 30, 40), current)
  expect plan.mix == current and plan.is_in_steps() == is_in_steps
  expect plan.gap == Fraction.of(percent_off, 100)
  expect plan.blends == blends_for(current, plan.proposals, 0)
}

test "a current mix that's over a step away in any one share isn't kept" {
  aim = Mix.of(300, 300, 400)
  (x, y, z) = each((101, -50, -51), (-50, 101, -51), (-50, -51, 101))
  way = each(1, -1)
  current = Mix.of(300 + way * x, 300 + way * y, 400 + way * z)
  usual = plan_in_square(aim, none)
  expect plan_in_square(aim, current) == Plan { ..usual, current: Current(current, usual.area) }
}

test "the step is measured from the plan, and not from the aim" {
  aim = Mix.of(34, 30, 36)
  expect plan_in_square(aim, Mix.of(20, 30, 50)).mix == Mix.of(20, 30, 50)
  expect plan_in_square(aim, Mix.of(41, 30, 29)).mix == Mix.of(30, 30, 40)
}

test "a current mix is kept on the backed area's edge, but not just past it" {
  aim = Mix.of(500, 200, 300)
  expect plan_in_square(aim, Mix.of(500, 201, 299)).mix == Mix.of(500, 201, 299)
  expect plan_in_square(aim, Mix.of(501, 200, 299)).mix == aim
}

test "a current mix is preferred to a choice that's not in steps too" {
  (corner, other) = (Mix.of(5, 3, 2), Mix.of(2, 6, 2))
  between = Mix.of(3, 5, 2)
  (current, adopted) = each<(Mix?, Mix)>((none, corner), (between, between), (other, corner))
  expect Plan([corner, other], [corner, corner], 0, Request { steps: 4, current }).mix == adopted
}
