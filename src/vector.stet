// Vectors of three whole numbers of any size.
import big { Integer }
import ./fraction { Fraction }

pub data Vector { x: Integer, y: Integer, z: Integer }

pub fn Vector.of(x: Int, y: Int, z: Int) -> Vector {
  Vector { x: Integer.from_int(x), y: Integer.from_int(y), z: Integer.from_int(z) }
}

pub fn Vector.filled(part: Integer) -> Vector { Vector { x: part, y: part, z: part } }

// Returns the three numerators, and their denominator.
pub fn over_one_denominator(a: Fraction, b: Fraction, c: Fraction) -> (Vector, Integer) {
  parts = Vector {
    x: a.numerator.mul(b.denominator).mul(c.denominator),
    y: b.numerator.mul(a.denominator).mul(c.denominator),
    z: c.numerator.mul(a.denominator).mul(b.denominator),
  }

  (parts, a.denominator.mul(b.denominator).mul(c.denominator))
}

pub spec fn Vector.total(self) -> Int { @x.value() + @y.value() + @z.value() }

pub fn Vector.sum(self) -> Integer {
  claim result.value() == @total()

  @x.add(@y).add(@z)
}

// Adds up the parts without their signs.
pub fn Vector.length(self) -> Integer { @x.abs().add(@y.abs()).add(@z.abs()) }

pub fn Vector.add(self, other: Vector) -> Vector {
  Vector { x: @x.add(other.x), y: @y.add(other.y), z: @z.add(other.z) }
}

pub fn Vector.scale(self, factor: Integer) -> Vector {
  claim result.total() == @total() * factor.value()
  claim every limit: Limit { result.slack(limit) == @slack(limit) * factor.value() }

  Vector { x: @x.mul(factor), y: @y.mul(factor), z: @z.mul(factor) }
}

pub fn Vector.dot(self, other: Vector) -> Integer {
  claim result.value()
    == @x.value() * other.x.value() + @y.value() * other.y.value() + @z.value() * other.z.value()

  @x.mul(other.x).add(@y.mul(other.y)).add(@z.mul(other.z))
}

pub fn Vector.cross(self, other: Vector) -> Vector {
  claim result.x.value() == @y.value() * other.z.value() - @z.value() * other.y.value()
  claim result.y.value() == @z.value() * other.x.value() - @x.value() * other.z.value()
  claim result.z.value() == @x.value() * other.y.value() - @y.value() * other.x.value()

  Vector {
    x: @y.mul(other.z).sub(@z.mul(other.y)),
    y: @z.mul(other.x).sub(@x.mul(other.z)),
    z: @x.mul(other.y).sub(@y.mul(other.x)),
  }
}

// Returns the sign of the determinant. For the parts of three mixes, that's 1 if the path through
// them turns left, -1 if it turns right, and 0 if they're in line.
pub fn turn(a: Vector, b: Vector, c: Vector) -> Int {
  claim (result > 0) == (determinant(a, b, c) > 0) and (result < 0) == (determinant(a, b, c) < 0)

  volume(a, b, c).sign()
}

pub fn volume(a: Vector, b: Vector, c: Vector) -> Integer {
  claim result.value() == determinant(a, b, c)

  a.cross(b).dot(c)
}

// A straight-line limit on mixes, such as "at most twice as much desalination as groundwater".
// Since shares add up to one, every half-plane can be written this way. A mix is within the polygon
// of some others exactly when it meets every limit that they all meet, which is how the claims say
// it.
pub spec data Limit { x: Int, y: Int, z: Int }

pub spec fn Vector.slack(self, limit: Limit) -> Int {
  limit.x * @x.value() + limit.y * @y.value() + limit.z * @z.value()
}

// The limit that a mix meets if its dot product with this vector isn't negative.
pub spec fn Vector.limit(self) -> Limit { Limit { x: @x.value(), y: @y.value(), z: @z.value() } }

pub spec fn determinant(a: Vector, b: Vector, c: Vector) -> Int {
  (a.y.value() * b.z.value() - a.z.value() * b.y.value()) * c.x.value()
    + (a.z.value() * b.x.value() - a.x.value() * b.z.value()) * c.y.value()
    + (a.x.value() * b.y.value() - a.y.value() * b.x.value()) * c.z.value()
}

pub proof fn cramers_rule(point: Vector, a: Vector, b: Vector, c: Vector, limit: Limit) {
  claim determinant(a, b, c) * point.slack(limit)
    == determinant(point, b, c) * a.slack(limit)
      + determinant(a, point, c) * b.slack(limit)
      + determinant(a, b, point) * c.slack(limit)
}
