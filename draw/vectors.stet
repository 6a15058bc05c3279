// Steps between grid points, and their order by angle.
import ../core/geometry { Point }

pub data Vector { x: Int, y: Int }

pub fn between(from: Point, to: Point) -> Vector { Vector { x: to.x - from.x, y: to.y - from.y } }

pub fn Vector.is_zero(self) -> Bool { @x == 0 and @y == 0 }

pub fn Vector.opposite(self) -> Vector { Vector { x: -@x, y: -@y } }

// Returns how many equal steps between grid points make up this vector.
pub fn Vector.grid_steps(self) -> Int { @x.abs().gcd(@y.abs()) }

// Returns the shortest vector that points the same way. This one may not be zero.
pub fn Vector.direction(self) -> Vector {
  steps = @grid_steps()
  Vector { x: @x / steps, y: @y / steps }
}

pub fn Vector.cross(self, other: Vector) -> i128 {
  i128(@x) * i128(other.y) - i128(@y) * i128(other.x)
}

pub fn Vector.dot(self, other: Vector) -> i128 {
  i128(@x) * i128(other.x) + i128(@y) * i128(other.y)
}

// Orders vectors counterclockwise from the x axis. Neither may be zero.
pub fn has_smaller_angle(one: Vector, other: Vector) -> Bool {
  if is_in_first_half(one) != is_in_first_half(other) { return is_in_first_half(one) }
  one.cross(other) > 0
}

fn is_in_first_half(vector: Vector) -> Bool { vector.y > 0 or (vector.y == 0 and vector.x > 0) }
