// Arcs and circles, as curved walls and columns have. The points found on them are rounded to a
// micrometer, and any that are out of range are left out.

import math { tau }
import ./geometry {
  Angle, Length, Point, Vector, direction_at, direction_between, full_turn, offset, quarter_turn,
}
import ./tolerances { arc_overhang, grazing_gap, junction_gap, point_rounding, touching_gap }

pub type Radius = Length where it > 0
pub type Turn = Angle where 0 <= it <= full_turn

// It runs counterclockwise from `start`. A circle has a `sweep` of a full turn.
pub data Arc { center: Point, radius: Radius, start: Turn = 0, sweep: Turn = full_turn }

pub fn Arc.ends(self) -> List<Point> {
  if @sweep == full_turn { [] } else { @points_at([@start, @start + @sweep]) }
}

pub fn Arc.middle(self) -> Point? {
  if @sweep == full_turn { none } else { @point_at(@start + @sweep / 2) }
}

// Returns its furthest points east, north, west and south, where the arc reaches them.
pub fn Arc.quadrants(self) -> List<Point> {
  angles = List.filled_by(4, quarter => quarter * quarter_turn)
  @points_at(angles.filter(angle => @covers_angle(angle)))
}

pub fn Arc.feet(self, point: Point) -> List<Point> {
  direction = direction_between(@center, point) else return []
  radius = F64(@radius)
  [radius, -radius].filter_map(length => @center.along(direction, length)).filter(at => @covers(at))
}

pub fn Arc.passes_within(self, gap: Length, point: Point) -> Bool {
  if point == @center { return @radius <= gap }
  aside = (offset(@center, point).length() - F64(@radius)).abs()

  // Its ends are slow to work out, and are rounded to less than a micrometer from the circle.
  if aside > F64(gap + point_rounding) { return false }
  (aside <= F64(gap) and @covers(point, overhang: 0))
    or @ends().any(end => end.is_within(gap, point))
}

// Returns how far along a line it meets the arc. `direction` has length 1.
pub fn Arc.hits(self, origin: Point, direction: Vector) -> List<F64> {
  to_center = offset(origin, @center)
  level = to_center.dot(direction)
  half_chord = other_side(F64(@radius), to_center.cross(direction)) else return []
  [level - half_chord, level + half_chord].filter(
    hit => origin.along(direction, hit) is some(at) and @covers(at)
  )
}

pub fn Arc.crossings(self, other: Arc) -> List<Point> {
  // From the larger circle, the chord would be the small difference of two huge numbers.
  if @radius <= other.radius {
    @crossings_with_larger(other)
  } else {
    other.crossings_with_larger(self)
  }
}

fn Arc.crossings_with_larger(self, other: Arc) -> List<Point> {
  direction = direction_between(@center, other.center) else return []
  apart = offset(@center, other.center).length()
  (radius, other_radius) = (F64(@radius), F64(other.radius))

  if touching_level(radius, other_radius, apart) is some(level) {
    place = @center.along(direction, level) else return []
    if not other.covers(place) { return [] }
    return @touching_at(place, at => other.passes_within(junction_gap, at))
  }

  // The crossings are at the ends of a chord that's square to the line between the centers.
  level = (apart + (radius - other_radius) * (radius + other_radius) / apart) / 2
  half_chord = other_side(radius, level) else return []
  [half_chord, -half_chord]
    .filter_map(aside => @center.along(direction, level, aside))
    .filter(at => @covers(at) and other.covers(at))
}

// If two circles touch, returns how far from the smaller one's center that is, toward the other's.
// It's halfway between them. Of two that are the same size, neither is inside the other.
fn touching_level(radius: F64, larger: F64, apart: F64) -> F64? {
  (outside, inside) = (apart - radius - larger, larger - radius - apart)
  if outside.abs() < touching_gap { return radius + outside / 2 }
  if inside.abs() < touching_gap and radius < larger { -radius - inside / 2 } else { none }
}

// Returns the intersection with a shape that touches its circle at `place`, if the arc reaches
// there. A wall that ends on it has to meet both, which the rounding of `place` could prevent.
pub fn Arc.touching_at(self, place: Point, is_on_other: fn(Point) -> Bool) -> List<Point> {
  if not @covers(place) { return [] }
  found = place.nudged_until(at => @passes_within(junction_gap, at) and is_on_other(at))
  if found is some(at) { [at] } else { [] }
}

// Returns the third side of a right triangle, or none if `side` is too long. Up to `grazing_gap`
// too long counts as a tangent.
fn other_side(hypotenuse: F64, side: F64) -> F64? {
  spare = hypotenuse - side.abs()
  if spare < -grazing_gap { return none }
  if spare <= 0 { 0.0 } else { (spare * (hypotenuse + side.abs())).sqrt() }
}

pub fn Arc.point_at(self, angle: Angle) -> Point? {
  @center.along(direction_at(angle), F64(@radius))
}

fn Arc.points_at(self, angles: [Angle]) -> List<Point> {
  angles.filter_map(angle => @point_at(angle))
}

// Whether a point of the circle is on the arc, or within rounding of an end. This can't use an
// Angle, since a millionth of a degree is many micrometers on a very flat arc.
fn Arc.covers(self, point: Point, overhang: F64 = arc_overhang) -> Bool {
  (start, way) = (direction_at(@start), offset(@center, point))
  slack = overhang / F64(@radius)
  turned = (start.cross(way).atan2(start.dot(way)) + slack).floor_mod(tau)
  turned <= F64(@sweep) / F64(full_turn) * tau + 2 * slack
}

fn Arc.covers_angle(self, angle: Turn) -> Bool { (angle - @start).floor_mod(full_turn) <= @sweep }
