// How far apart some mixes are, share by share.
part proofs/spread

import ./fraction { Fraction }
import ./mix { Mix, Source }
import ./ratio { Ratio, minus_keeps_order }

// No two of the mixes differ by more than `gap` in their share of the source.
pub spec fn are_close(mixes: [Mix], source: Source, gap: Ratio) -> Bool {
  every a in mixes {
    every b in mixes { a.takes(source).minus(b.takes(source)).at_most(gap) }
  }
}

// The least and the most that some mixes take from one source.
pub data Range { low: Fraction, high: Fraction }

pub spec fn Range.holds(self, share: Ratio) -> Bool {
  @low.value().at_most(share) and share.at_most(@high.value())
}

pub fn Range.of(mixes: [Mix], source: Source) -> Range {
  require mixes.size > 0
  claim every mix in mixes { result.holds(mix.takes(source)) }
  claim any mix in mixes { result.low.value().equals(mix.takes(source)) }
  claim any mix in mixes { result.high.value().equals(mix.takes(source)) }

  var low = mixes[0], high = mixes[0]
  for at, mix in mixes {
    invariant mixes.has(low) and mixes.has(high)
    invariant every seen in mixes[..at] {
      low.takes(source).at_most(seen.takes(source))
        and seen.takes(source).at_most(high.takes(source))
    }

    if mix.compare(low, source) < 0 { low = mix }
    if mix.compare(high, source) > 0 { high = mix }
  }

  Range { low: low.share(source), high: high.share(source) }
}

pub fn Range.width(self) -> Fraction {
  claim result.value().equals(@high.value().minus(@low.value()))

  @high.sub(@low)
}

// Returns the most that any two of the mixes differ in any one share.
pub fn spread(mixes: [Mix]) -> Fraction {
  claim every source: Source { are_close(mixes, source, result.value()) }

  var widest = Fraction.of(0, 1)
  for at, source in Source.all {
    width = width_of(mixes, source)
    proof stay_close(mixes, source, width.value(), widest.value())
    prove every done in Source.all[..at] {
      if widest.value().at_most(width.value()) { are_close(mixes, done, width.value()) }
    }

    if width.exceeds(widest) { widest = width }
  }

  widest
}

pub fn agree_within(mixes: [Mix], gap: Fraction) -> Bool {
  claim every source: Source {
    if result { are_close(mixes, source, gap.value()) }
  }

  widest = spread(mixes)
  prove every source: Source {
    if widest.value().at_most(gap.value()) { are_close(mixes, source, gap.value()) }
  }

  not widest.exceeds(gap)
}

fn width_of(mixes: [Mix], source: Source) -> Fraction {
  claim are_close(mixes, source, result.value())

  range = Range.of(mixes, source)
  width = range.width()
  spec (low, high) = (range.low.value(), range.high.value())
  prove every a in mixes {
    every b in mixes {
      a.takes(source).minus(b.takes(source)).at_most(width.value())
    }
  } by {
    minus_keeps_order(a.takes(source), b.takes(source), high, low)
  }

  width
}
