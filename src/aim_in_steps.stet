// The search for an area's best mix in steps, a row at a time.
part of aim

// Returns none if the area has no mix in steps.
fn Aim.best_in_steps(self, area: Polygon, steps: Steps) -> Mix? {
  claim if result is some(mix) { area.holds(mix) }

  rows = rows_in(area, steps)
  if rows.is_empty() { return none }

  mix = @best_of(rows.map(row => @best_in_row(row)))
  if not area.contains(mix) { panic("the rows are within the area") }
  mix
}

// Gives the answer that `best_of` would for all of the row's mixes, without trying them.
fn Aim.best_in_row(self, row: Row) -> Mix {
  // Reservoirs and groundwater divide the steps that are left. The larger of their two gaps grows
  // both ways from where they miss the aim by the same amount.
  wanted = @parts.scale(Integer.from_int(row.steps))
  left = row.steps - row.desalination
  even = quotient(@whole.mul_int(left).sub(wanted.x).add(wanted.y), @whole.mul_int(2), :half_down)
  best = even.clamp(row.least, row.most)

  // If desalination has the largest gap, then mixes with less groundwater may tie with that one.
  gap = @scaled_gap(Vector.of(left - best, best, row.desalination))
  least_groundwater = quotient(wanted.y.sub(gap), @whole, :ceiling)
  most_reservoirs = quotient(wanted.x.add(gap), @whole, :floor)
  row.mix(max(row.least, max(least_groundwater, left - most_reservoirs)))
}
