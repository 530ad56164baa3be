// Points, lengths and angles in the drawing's plane. They're whole numbers of small units, so that
// a decimal measurement is kept exactly. X runs east and Y runs north.

import ./tolerances { ray_gap }

// A million kilometers. National grids fit with room to spare, and every coordinate and length is
// still exact in a double.
pub const max_coordinate = 1_000_000_000_000_000

// This is more than the distance between any two points.
pub const max_length = 4 * max_coordinate

pub const degree = 1_000_000
pub const quarter_turn = 90 * degree
pub const full_turn = 360 * degree

// In micrometers.
pub type Coordinate = Int where -max_coordinate <= it <= max_coordinate

// In micrometers.
pub type Length = Int where -max_length <= it <= max_length

// In millionths of a degree, counterclockwise from east.
pub type Angle = Int

// A place in the drawing, in micrometers.
pub data Point { x: Coordinate, y: Coordinate }

// Returns none if the result is out of range.
pub fn Point.moved(self, east: Length, north: Length) -> Point? {
  Point { x: try Coordinate.of(@x + east), y: try Coordinate.of(@y + north) }
}

// Returns this point if it suits, or else the nearest of the eight around it that does.
pub fn Point.nudged_until(self, suits: fn(Point) -> Bool) -> Point? {
  if suits(self) { return self }
  around = [-1, 0, 1].flat_map(east => [-1, 0, 1].filter_map(north => @moved(east, north)))
  around.filter(point => suits(point)).min_by(point => @squared_distance(point))
}

pub fn Point.squared_distance(self, other: Point) -> i128 {
  (east, north) = (i128(other.x - @x), i128(other.y - @y))
  east * east + north * north
}

pub fn Point.is_within(self, gap: Length, other: Point) -> Bool {
  @squared_distance(other) <= i128(gap) * gap
}

// Rounds to the nearest micrometer.
pub fn Point.distance(self, other: Point) -> Length {
  round_length(offset(self, other).length()) else panic("no two points are max_length apart")
}

// Returns an angle from 0 up to a full turn. It's 0 if the points are the same.
pub fn Point.angle_to(self, other: Point) -> Angle {
  way = offset(self, other)
  angle = (way.y.atan2(way.x).to_degrees() * F64(degree)).round().to_int()
    else panic("an arctangent is at most half a turn")
  angle.floor_mod(full_turn)
}

// Goes `length` along a vector of length 1, and then `aside` to the left. Returns none if the
// result is out of range.
pub fn Point.along(self, direction: Vector, length: F64, aside: F64 = 0) -> Point? {
  east = try round_length(direction.x * length - direction.y * aside)
  north = try round_length(direction.y * length + direction.x * aside)
  @moved(east, north)
}

// Whether it's ahead of `origin`, and less than `slack` micrometers to the side.
pub fn Point.is_on_ray(self, origin: Point, angle: Angle, slack: F64 = ray_gap) -> Bool {
  (way, direction) = (offset(origin, self), direction_at(angle))
  way.dot(direction).round() > 0 and way.cross(direction).abs() < slack
}

pub fn round_length(length: F64) -> Length? { length.round().to_int(-max_length, max_length) }

// Floats are only used for differences between points, so a drawing that's far from the origin
// loses no precision.
pub data Vector { x: F64, y: F64 }

pub fn offset(from: Point, to: Point) -> Vector {
  Vector { x: F64(to.x - from.x), y: F64(to.y - from.y) }
}

pub fn Vector.length(self) -> F64 { @x.hypot(@y) }

pub fn Vector.dot(self, other: Vector) -> F64 { @x * other.x + @y * other.y }

pub fn Vector.cross(self, other: Vector) -> F64 { @x * other.y - @y * other.x }

// Returns the vector of length 1 from one point toward another, or none if they're the same.
pub fn direction_between(from: Point, to: Point) -> Vector? {
  claim (result is none) == (from == to)

  if from == to { return none }
  way = offset(from, to)
  length = way.length()
  Vector { x: way.x / length, y: way.y / length }
}

// Returns a vector of length 1. It's exact along the axes, and its parts are the same size on the
// diagonals, so that a square wall is exactly square however long it is.
pub fn direction_at(angle: Angle) -> Vector {
  within_quarter = angle.floor_mod(quarter_turn)
  (cosine, sine) = (sine_of(quarter_turn - within_quarter), sine_of(within_quarter))
  match angle.floor_mod(full_turn) / quarter_turn {
    0 => Vector { x: cosine, y: sine }
    1 => Vector { x: -sine, y: cosine }
    2 => Vector { x: -cosine, y: -sine }
    else => Vector { x: sine, y: -cosine }
  }
}

fn sine_of(angle: Angle) -> F64 { (F64(angle) / F64(degree)).to_radians().sin() }
