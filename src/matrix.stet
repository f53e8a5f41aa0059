// The 3 by 3 matrices that a least-squares fit sums up and solves.
import vectors { Vec3, vec3 }

pub type Vector = Vec3<F64>

// The fields are its rows.
pub data Matrix { x: Vector, y: Vector, z: Vector }

pub fn Matrix.diagonal(size: F64) -> Matrix {
  Matrix { x: vec3(size, 0.0, 0.0), y: vec3(0.0, size, 0.0), z: vec3(0.0, 0.0, size) }
}

pub fn Matrix.add_product(edit self, column: Vector, row: Vector) {
  @x += row * column.x
  @y += row * column.y
  @z += row * column.z
}

pub fn Matrix.times(self, column: Vector) -> Vector {
  vec3(@x.dot(column), @y.dot(column), @z.dot(column))
}

// The inverse of a symmetric matrix, kept as that matrix's factors L and D, with L D L' as their
// product. Multiplying it out would lose far more digits when a landmark is near the horizon.
pub type Inverse { yx: F64, zx: F64, zy: F64, pivots: Vector }

// The matrix has to be symmetric. Returns none unless it's positive definite.
pub fn Matrix.inverse(self) -> Inverse? {
  (yx, zx) = (@y.x / @x.x, @z.x / @x.x)
  second = @y.y - yx * @y.x
  zy = (@z.y - zx * @y.x) / second
  third = @z.z - zx * @z.x - zy * zy * second
  if not (@x.x > 0.0 and second > 0.0 and third > 0.0) { return none }
  Inverse { yx, zx, zy, pivots: vec3(@x.x, second, third) }
}

pub fn Inverse.times(self, column: Vector) -> Vector {
  second = column.y - @yx * column.x
  z = (column.z - @zx * column.x - @zy * second) / @pivots.z
  y = second / @pivots.y - @zy * z
  vec3(column.x / @pivots.x - @yx * y - @zx * z, y, z)
}

// Subtracts the product of `outer`, `inner` and `outer` again. `outer` has to be symmetric.
pub fn Matrix.subtract_product(edit self, outer: Matrix, inner: Inverse) {
  @x -= outer.times(inner.times(outer.x))
  @y -= outer.times(inner.times(outer.y))
  @z -= outer.times(inner.times(outer.z))
}
