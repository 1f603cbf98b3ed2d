// A position or a movement. The wire is the circle of radius 1 round the origin.
pub data Point { x: F64 = 0.0, y: F64 = 0.0 }
pub Point is vector

// The point of the wire at this angle.
pub fn Point.at_angle(angle: F64) -> Point { Point { x: angle.cos(), y: angle.sin() } }

pub fn Point.angle(self) -> F64 { @y.atan2(@x) }

pub fn Point.dot(self, other: Point) -> F64 { @x * other.x + @y * other.y }

// This is positive if `other` points to the left of self.
pub fn Point.cross(self, other: Point) -> F64 { @x * other.y - @y * other.x }

pub fn Point.turned_left(self) -> Point { Point { x: -@y, y: @x } }

pub fn Point.length(self) -> F64 { @dot(self).sqrt() }

pub fn Point.distance_to(self, other: Point) -> F64 {
  (across, down) = (other.x - @x, other.y - @y)
  (across * across + down * down).sqrt()
}

// Zero has no direction, and stays zero.
pub fn Point.direction(self) -> Point {
  length = @length()
  if length == 0.0 { self } else { self / length }
}

pub fn Point.toward(self, other: Point, share: F64) -> Point { self + (other - self) * share }
