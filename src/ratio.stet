// Exact rational numbers, for claims about the sizes of shares. Nothing here runs.

// It needn't be in lowest terms, so compare values with `equals`.
pub spec data Ratio { above: Int, below: Int } where below > 0

pub spec fn Ratio.equals(self, other: Ratio) -> Bool {
  @above * other.below == other.above * @below
}

pub spec fn Ratio.at_most(self, other: Ratio) -> Bool {
  @above * other.below <= other.above * @below
}

pub spec fn Ratio.plus(self, other: Ratio) -> Ratio {
  Ratio { above: @above * other.below + other.above * @below, below: @below * other.below }
}

pub spec fn Ratio.minus(self, other: Ratio) -> Ratio {
  Ratio { above: @above * other.below - other.above * @below, below: @below * other.below }
}

pub spec fn Ratio.times(self, other: Ratio) -> Ratio {
  Ratio { above: @above * other.above, below: @below * other.below }
}

pub proof fn chain(a: Ratio, b: Ratio, c: Ratio) {
  claim if a.at_most(b) and b.at_most(c) { a.at_most(c) }
}

pub proof fn equals_keeps_order(a: Ratio, b: Ratio, like_a: Ratio, like_b: Ratio) {
  require a.equals(like_a), b.equals(like_b)
  claim a.at_most(b) == like_a.at_most(like_b)
}

pub proof fn plus_keeps_order(a: Ratio, b: Ratio, above_a: Ratio, above_b: Ratio) {
  require a.at_most(above_a), b.at_most(above_b)
  claim a.plus(b).at_most(above_a.plus(above_b))
}

pub proof fn minus_keeps_order(a: Ratio, b: Ratio, larger: Ratio, smaller: Ratio) {
  require a.at_most(larger), smaller.at_most(b)
  claim a.minus(b).at_most(larger.minus(smaller))
}

pub proof fn times_keeps_order(a: Ratio, b: Ratio, factor: Ratio) {
  require a.at_most(b), factor.above >= 0
  claim a.times(factor).at_most(b.times(factor))
}
