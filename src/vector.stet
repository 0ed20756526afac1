// Vectors of three whole numbers of any size.
import big { Integer }

pub data Vector { x: Integer, y: Integer, z: Integer }

pub fn Vector.of(x: Int, y: Int, z: Int) -> Vector {
  Vector { x: Integer.from_int(x), y: Integer.from_int(y), z: Integer.from_int(z) }
}

pub spec fn Vector.total(self) -> Int { @x.value() + @y.value() + @z.value() }

pub fn Vector.sum(self) -> Integer {
  claim result.value() == @total()

  @x.add(@y).add(@z)
}

pub fn Vector.add(self, other: Vector) -> Vector {
  Vector { x: @x.add(other.x), y: @y.add(other.y), z: @z.add(other.z) }
}

pub fn Vector.scale(self, factor: Integer) -> Vector {
  Vector { x: @x.mul(factor), y: @y.mul(factor), z: @z.mul(factor) }
}

pub fn Vector.dot(self, other: Vector) -> Integer {
  @x.mul(other.x).add(@y.mul(other.y)).add(@z.mul(other.z))
}

pub fn Vector.cross(self, other: Vector) -> Vector {
  Vector {
    x: @y.mul(other.z).sub(@z.mul(other.y)),
    y: @z.mul(other.x).sub(@x.mul(other.z)),
    z: @x.mul(other.y).sub(@y.mul(other.x)),
  }
}

// Returns the sign of the determinant. For the parts of three mixes, that's 1 if the path through
// them turns left, -1 if it turns right, and 0 if they're in line.
pub fn turn(a: Vector, b: Vector, c: Vector) -> Int { a.cross(b).dot(c).sign() }
