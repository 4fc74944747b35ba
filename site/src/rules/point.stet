import json { Json }

// A place or a direction, in millimeters from where the stem meets the mix. x points right, y
// points down, and z points into the room.
pub data Point { x: F64 = 0.0, y: F64 = 0.0, z: F64 = 0.0 }
pub Point is vector
pub Point is Json

pub const down = Point { y: 1.0 }

pub fn Point.dot(self, other: Point) -> F64 { @x * other.x + @y * other.y + @z * other.z }
pub fn Point.length(self) -> F64 { @dot(self).sqrt() }

// The distance from the upright line through the stem, and the angle round that line.
pub fn Point.radius(self) -> F64 { (@x * @x + @z * @z).sqrt() }
pub fn Point.angle(self) -> F64 { @z.atan2(@x) }

pub fn around(radius: F64, angle: F64, depth: F64) -> Point {
  Point { x: radius * angle.cos(), y: depth, z: radius * angle.sin() }
}

// A point of no length has no direction, so it's given one that points down.
pub fn Point.with_length(self, length: F64) -> Point {
  if @length() == 0.0 { down * length } else { self * (length / @length()) }
}

pub fn Point.turned(self, angle: F64) -> Point {
  (cos, sin) = (angle.cos(), angle.sin())
  Point { x: @x * cos - @z * sin, y: @y, z: @x * sin + @z * cos }
}

// A hundredth of a millimeter is finer than can be seen, and keeps a saved plant small.
pub fn Point.rounded(self) -> Point {
  Point { x: @x.round_to(2), y: @y.round_to(2), z: @z.round_to(2) }
}

expect Point { x: 3.0, z: 4.0 }.with_length(10.0) == Point { x: 6.0, z: 8.0 }
expect Point {}.with_length(2.0) == Point { y: 2.0 }
expect Point { x: 2.0, y: 5.0 }.turned(1.5708).rounded() == Point { y: 5.0, z: 2.0 }
