// Plane geometry for drawing. As everywhere else, x is forward, y is up, and both are millimeters.

pub data Point { x: F64, y: F64 }

pub fn Point.new(x: F64, y: F64) -> Point { Point { x, y } }

pub fn Point.plus(self, other: Point) -> Point { Point(@x + other.x, @y + other.y) }

pub fn Point.minus(self, other: Point) -> Point { Point(@x - other.x, @y - other.y) }

pub fn Point.times(self, factor: F64) -> Point { Point(@x * factor, @y * factor) }

pub fn Point.distance_to(self, other: Point) -> F64 { (other.x - @x).hypot(other.y - @y) }

pub fn Point.halfway_to(self, other: Point) -> Point { @plus(other).times(0.5) }

// A vector of length 1, for two points that differ.
pub fn Point.direction_to(self, other: Point) -> Point {
  other.minus(self).times(1.0 / @distance_to(other))
}

// Turns counterclockwise about the origin.
pub fn Point.turned(self, degrees: F64) -> Point {
  (sine, cosine) = (degrees.to_radians().sin(), degrees.to_radians().cos())
  Point(@x * cosine - @y * sine, @x * sine + @y * cosine)
}

pub fn Point.svg(self) -> Text { "{@x.to_fixed(0)} {@y.to_fixed(0)}" }

// Where two bones meet, if one hangs from `top` and the other ends at `bottom`. The joint points
// forward if `side` is 1, and back if it's -1. Bones that can't reach are stretched in a line.
pub fn joint_between(top: Point, bottom: Point, upper: F64, lower: F64, side: F64) -> Point {
  span = top.distance_to(bottom)
  down = top.direction_to(bottom)
  if span >= upper + lower { return top.plus(down.times(span * upper / (upper + lower))) }

  along = (span * span + upper * upper - lower * lower) / (2.0 * span)
  across = max(0.0, upper * upper - along * along).sqrt()
  top.plus(down.times(along)).plus(down.turned(90.0).times(across * side))
}
