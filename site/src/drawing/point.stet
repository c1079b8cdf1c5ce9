// A place or a step on the worktop, in millimeters. y runs upward.
pub data Point { x: F64, y: F64 }

pub fn Point.new(x: F64, y: F64) -> Point { Point { x, y } }

// One millimeter in the direction of an angle, which is in degrees from the x axis.
pub fn Point.toward(degrees: F64) -> Point {
  Point(degrees.to_radians().cos(), degrees.to_radians().sin())
}

pub fn Point.plus(self, other: Point) -> Point { Point(@x + other.x, @y + other.y) }
pub fn Point.minus(self, other: Point) -> Point { Point(@x - other.x, @y - other.y) }
pub fn Point.times(self, factor: F64) -> Point { Point(@x * factor, @y * factor) }
pub fn Point.mirrored(self) -> Point { Point(-@x, @y) }
pub fn Point.turned_left(self) -> Point { Point(-@y, @x) }
pub fn Point.dot(self, other: Point) -> F64 { @x * other.x + @y * other.y }
pub fn Point.length(self) -> F64 { @dot(self).sqrt() }
pub fn Point.unit(self) -> Point { @times(1.0 / @length()) }

pub fn Point.part_way(self, to: Point, share: F64) -> Point { @plus(to.minus(self).times(share)) }
