// The mixes whose shares are whole numbers of steps. An area can hold 50 million, so they're
// listed a row at a time.
import big { Integer }
import ./mix { Mix, Source }
import ./polygon { Polygon }
import ./spread { Range }
import ./vector { Vector }

// How many steps there are in 1.
pub type Steps = Int where 1 <= it <= 10_000

// Gives desalination the steps that are left. Returns none if any share would be negative.
pub fn mix_in_steps(reservoirs: Integer, groundwater: Integer, steps: Integer) -> Mix? {
  desalination = steps.sub(reservoirs).sub(groundwater)
  if reservoirs.sign() < 0 or groundwater.sign() < 0 or desalination.sign() < 0 { return none }
  Mix.of_ratio(Vector { x: reservoirs, y: groundwater, z: desalination })
}

pub fn rounded(mix: Mix, steps: Integer) -> Mix? {
  (reservoirs, groundwater) = (mix.share(:reservoirs), mix.share(:groundwater))
  mix_in_steps(reservoirs.in_steps(steps), groundwater.in_steps(steps), steps)
}

// The mixes that have this many steps of desalination, and from `least` to `most` of groundwater.
pub data Row { steps: Steps, desalination: Int, least: Int, most: Int }

pub fn Row.mix(self, groundwater: Int) -> Mix {
  require @least <= groundwater <= @most

  Mix.of(@steps - @desalination - groundwater, groundwater, @desalination)
}

// Returns the mixes in steps that the area holds, its edge included. No row is empty.
pub fn rows_in(area: Polygon, steps: Steps) -> List<Row> {
  // The sides alone don't close off a segment or a point, so start from the box around the area.
  (bottom, top) = steps_within(area, :desalination, steps)
  (least, most) = steps_within(area, :groundwater, steps)
  if least > most { return [] }

  var rows = List<Row>()
  for desalination in bottom..=top { rows.push(Row { steps, desalination, least, most }) }

  for side in area.sides() { rows = rows.filter_map(row => row.inside(side)) }
  rows
}

fn steps_within(area: Polygon, source: Source, steps: Steps) -> (Int, Int) {
  range = Range.of(area.corners, source)
  (
    quotient(range.low.numerator.mul_int(steps), range.low.denominator, :ceiling),
    quotient(range.high.numerator.mul_int(steps), range.high.denominator, :floor),
  )
}

// Returns the part of the row that's on the side or within it, if there's any.
fn Row.inside(self, side: Vector) -> Row? {
  // A mix in the row is within the side by `base + slope * groundwater`.
  base = side.x.mul_int(@steps - @desalination).add(side.z.mul_int(@desalination))
  slope = side.y.sub(side.x)
  match (base.add(slope.mul_int(@least)).sign() >= 0, base.add(slope.mul_int(@most)).sign() >= 0) {
    (true, true) => self
    (true, false) => Row { ..self, most: quotient(base.neg(), slope, :floor) }
    (false, true) => Row { ..self, least: quotient(base.neg(), slope, :ceiling) }
    (false, false) => none
  }
}

// Divides two long numbers, whose quotient is a number of steps.
pub fn quotient(number: Integer, divisor: Integer, rounding: Round) -> Int {
  whole = number.div_rounded(divisor, rounding) else panic("the divisor isn't 0")
  whole.to_int() else panic("a number of steps is small")
}
