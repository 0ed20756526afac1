// Values that the tests of several modules share.
import ./common_area { Proposal }
import ./group { Group }
import ./mix { Mix }

// Few enough that a test can try every mix in steps.
pub type FewSteps = Int where 1 <= it <= 30

// The mix that has x twelfths from reservoirs, and y from groundwater.
pub fn at(x: Size, y: Size) -> Mix { Mix.of(x, y, 12 - x - y) }

// The corners of the polygon that holds every mix.
pub fn whole_triangle() -> List<Mix> { [Mix.of(1, 0, 0), Mix.of(0, 1, 0), Mix.of(0, 0, 1)] }

pub fn square() -> List<Mix> { [at(0, 0), at(6, 0), at(6, 6), at(0, 6)] }

// Each mix's author is its position.
pub fn proposed(mixes: [Mix]) -> List<Proposal> {
  List.filled_by(mixes.size, author => Proposal { author, mix: mixes[author] })
}

pub fn group_of(size: Size, liars: Size) -> Group {
  Group.of(size, liars) else panic("too few nodes")
}

// The smallest group that allows for a liar.
pub fn group_of_five() -> Group { group_of(5, 1) }
