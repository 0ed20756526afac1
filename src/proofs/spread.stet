// Why a bound on the spread can be loosened.
part of spread

pub proof fn stay_close(mixes: [Mix], source: Source, gap: Ratio, wider: Ratio) {
  claim if are_close(mixes, source, gap) and gap.at_most(wider) { are_close(mixes, source, wider) }
}
