// Vectors of three whole numbers of any size.
import big { Integer }

pub data Vector { x: Integer, y: Integer, z: Integer }

pub fn Vector.of(x: Int, y: Int, z: Int) -> Vector {
  Vector { x: Integer.from_int(x), y: Integer.from_int(y), z: Integer.from_int(z) }
}

pub fn Vector.sum(self) -> Integer { @x.add(@y).add(@z) }

pub fn Vector.add(self, other: Vector) -> Vector {
  Vector { x: @x.add(other.x), y: @y.add(other.y), z: @z.add(other.z) }
}

pub fn Vector.scale(self, factor: Integer) -> Vector {
  Vector { x: @x.mul(factor), y: @y.mul(factor), z: @z.mul(factor) }
}
