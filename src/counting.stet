// Counting arguments about nodes, some of which lie. Each list has one item for each node.
import ./honesty { is_honest }

// If two tests pass often enough, an honest node passes both.
pub proof fn honest_overlap<T: Exact, U: Exact>(
  is_liar: [Bool],
  xs: [T],
  f: fn(T) -> Bool,
  ys: [U],
  g: fn(U) -> Bool,
) {
  require xs.size == is_liar.size, ys.size == is_liar.size
  claim if xs.count(f) + ys.count(g) > is_liar.size + is_liar.count(lies => lies) {
    any id in 0..is_liar.size { is_honest(is_liar, id) and f(xs[id]) and g(ys[id]) }
  }
}

// If a test passes more often than there are liars, an honest node passes it.
pub proof fn one_is_honest<T: Exact>(is_liar: [Bool], xs: [T], f: fn(T) -> Bool) {
  require xs.size == is_liar.size
  claim if xs.count(f) > is_liar.count(lies => lies) {
    any id in 0..is_liar.size { is_honest(is_liar, id) and f(xs[id]) }
  }
}

// If the honest nodes that pass one test pass another, only liars can be missing from its count.
pub proof fn honest_carry_over<T: Exact, U: Exact>(
  is_liar: [Bool],
  xs: [T],
  f: fn(T) -> Bool,
  ys: [U],
  g: fn(U) -> Bool,
) {
  require xs.size == is_liar.size, ys.size == is_liar.size
  claim if every id, x in xs { not is_honest(is_liar, id) or not f(x) or g(ys[id]) } {
    ys.count(g) >= xs.count(f) - is_liar.count(lies => lies)
  }
}

pub proof fn all_honest_pass<T: Exact>(is_liar: [Bool], xs: [T], f: fn(T) -> Bool) {
  require xs.size == is_liar.size
  claim if every id, x in xs { not is_honest(is_liar, id) or f(x) } {
    xs.count(f) >= is_liar.size - is_liar.count(lies => lies)
  }
}
