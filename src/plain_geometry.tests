// Slow and obvious geometry on a small grid, in plain Ints, to compare the real code with. The grid
// is coarse so that generated points often coincide or fall in line.
import ./mix { Mix }

type Coordinate = Int where 0 <= it <= 6
pub data Spot { x: Coordinate, y: Coordinate }

pub fn Spot.mix(self) -> Mix { Mix.of(@x, @y, 12 - @x - @y) }

pub fn mixes_at(spots: [Spot]) -> List<Mix> { spots.map(spot => spot.mix()) }

pub fn all_spots() -> List<Spot> { List.filled_by(49, at => Spot { x: at / 7, y: at % 7 }) }

// Returns the fewest spots that have to be left out to put `point` outside the polygon of the rest.
// That's the fewest on one side of a line through it. The directions that are tried include one
// between any two along which the grid's points line up.
pub fn depth(point: Spot, spots: [Spot]) -> Int {
  var fewest = spots.size
  for a in -12..=12 {
    for b in -12..=12 {
      beyond = spots.count(spot => a * (spot.x - point.x) + b * (spot.y - point.y) >= 0)
      fewest = min(fewest, beyond)
    }
  }

  fewest
}
