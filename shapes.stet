// The shapes that a pointer can snap to. The points found on them are rounded to a micrometer.

import ./arcs { Arc }
import ./geometry { Coordinate, Length, Point, Vector, direction_between, offset }
import ./tolerances { junction_gap, leaving_gap, segment_overhang, touching_gap }

pub data Segment { from: Point, to: Point }

pub type Shape = dot(Point) | segment(Segment) | arc(Arc)

pub fn Shape.ends(self) -> List<Point> {
  match self {
    :dot(point) => [point]
    :segment(segment) => [segment.from, segment.to]
    :arc(arc) => arc.ends()
  }
}

pub fn Shape.middle(self) -> Point? {
  match self {
    :dot(_) => none
    :segment(segment) => segment.point_at(1, 2)
    :arc(arc) => arc.middle()
  }
}

// Returns the places where a line from `point` meets the shape at a right angle.
pub fn Shape.feet(self, point: Point) -> List<Point> {
  match self {
    :dot(_) => []
    :segment(segment) => listed(segment.foot(point))
    :arc(arc) => arc.feet(point)
  }
}

// Returns none if that part of an arc is out of range.
pub fn Shape.nearest(self, point: Point) -> Point? {
  // All of an arc is equally near its center.
  if self is :arc(arc) and arc.center == point { return arc.point_at(arc.start) }
  (@feet(point) + @ends()).min_by(each => each.squared_distance(point))
}

// Returns the points where two shapes cross or touch. Shapes that run along each other have none.
pub fn crossings(a: Shape, b: Shape) -> List<Point> {
  match (a, b) {
    (:segment(first), :segment(second)) => listed(first.crossing(second))
    (:arc(first), :arc(second)) => first.crossings(second)
    (:segment(segment), :arc(arc)) | (:arc(arc), :segment(segment)) => segment.arc_crossings(arc)
    (:dot(_), _) | (_, :dot(_)) => []
  }
}

// Parallel segments and concentric arcs can't, and nor can a dot or a segment with no length.
pub fn can_intersect(a: Shape, b: Shape) -> Bool {
  match (a, b) {
    (:segment(first), :segment(second)) =>
      span(first.from, first.to).cross(span(second.from, second.to)) != 0
    (:arc(first), :arc(second)) => first.center != second.center
    (:segment(segment), :arc(_)) | (:arc(_), :segment(segment)) => segment.from != segment.to
    (:dot(_), _) | (_, :dot(_)) => false
  }
}

// Whether a point is on it, to within `junction_gap`. This can't use `nearest`, which is rounded.
pub fn Shape.contains(self, point: Point) -> Bool {
  match self {
    :dot(at) => at.is_within(junction_gap, point)
    :segment(segment) => segment.contains(point)
    :arc(arc) => arc.passes_within(junction_gap, point)
  }
}

// Returns how far along a ray it comes to the shape. A ray that starts on the shape can be rounded
// to its far side, and then crosses it without ever having left it, which doesn't count.
pub fn Shape.hits_ahead(self, origin: Point, direction: Vector) -> List<F64> {
  @hits(origin, direction).filter(
    hit => hit > 0
      and origin.along(direction, hit / 2) is some(halfway)
      and not @runs_along(origin, halfway)
  )
}

// Whether a ray keeps to the shape, given the point that's halfway to where it crosses. Halfway to
// a circle's far side can be its near side, so for an arc, that point alone doesn't say.
fn Shape.runs_along(self, origin: Point, halfway: Point) -> Bool {
  @is_within_leaving_gap(halfway) and (self is not :arc(_) or @is_within_leaving_gap(origin))
}

fn Shape.is_within_leaving_gap(self, point: Point) -> Bool {
  @nearest(point) is some(nearest) and nearest.distance(point) <= leaving_gap
}

// Returns how far along a line it meets the shape. `direction` has length 1, and a distance behind
// `origin` is negative.
fn Shape.hits(self, origin: Point, direction: Vector) -> List<F64> {
  match self {
    :dot(_) => []
    :segment(segment) => {
      (way, gap) = (offset(segment.from, segment.to), offset(origin, segment.from))
      turn = direction.cross(way)
      if turn == 0 { return [] }
      length = way.length()
      if is_along(gap.cross(direction) / turn * length, length) {
        [gap.cross(way) / turn]
      } else {
        []
      }
    }
    :arc(arc) => arc.hits(origin, direction)
  }
}

fn listed(point: Point?) -> List<Point> {
  if point is some(found) { [found] } else { [] }
}

// The difference between two points. Segments are worked out with these, in exact arithmetic.
data Span { x: Length, y: Length }

fn span(from: Point, to: Point) -> Span { Span { x: to.x - from.x, y: to.y - from.y } }

fn Span.dot(self, other: Span) -> i128 { i128(@x) * other.x + i128(@y) * other.y }

fn Span.cross(self, other: Span) -> i128 { i128(@x) * other.y - i128(@y) * other.x }

fn Segment.foot(self, point: Point) -> Point? {
  way = span(@from, @to)
  @point_at(span(@from, point).dot(way), way.dot(way))
}

fn Segment.contains(self, point: Point) -> Bool {
  (way, gap) = (span(@from, @to), span(@from, point))

  // This is the distance from its line, times its length. A rough test comes first, since its
  // square could overflow.
  aside = way.cross(gap).abs()
  if aside > junction_gap * (way.x.abs() + way.y.abs()) { return false }
  if aside * aside > junction_gap * junction_gap * way.dot(way) { return false }
  0 < gap.dot(way) < way.dot(way)
    or @from.is_within(junction_gap, point)
    or @to.is_within(junction_gap, point)
}

fn Segment.crossing(self, other: Segment) -> Point? {
  (way, other_way) = (span(@from, @to), span(other.from, other.to))
  gap = span(@from, other.from)
  turn = way.cross(other_way)
  if not is_fraction(gap.cross(way), turn) { return none }
  @point_at(gap.cross(other_way), turn)
}

fn Segment.arc_crossings(self, arc: Arc) -> List<Point> {
  direction = direction_between(@from, @to) else return []
  length = offset(@from, @to).length()
  left = F64(span(@from, @to).cross(span(@from, arc.center))) / length
  clearance = left.abs() - F64(arc.radius)
  if clearance.abs() >= touching_gap {
    return arc.hits(@from, direction)
      .filter(hit => is_along(hit, length))
      .filter_map(hit => @from.along(direction, hit))
  }

  level = offset(@from, arc.center).dot(direction)
  if not is_along(level, length) { return [] }

  // They touch on the segment if that's near enough to the circle, and else halfway to it.
  aside = if clearance.abs() <= junction_gap { 0.0 } else { clearance / 2 }
  place = @from.along(direction, level, if left < 0 { -aside } else { aside }) else return []
  arc.touching_at(place, at => @contains(at))
}

// Whether a distance from a segment's start is on it.
fn is_along(distance: F64, length: F64) -> Bool {
  -segment_overhang < distance < length + segment_overhang
}

// Whether `part / whole` is a number from 0 to 1.
fn is_fraction(part: i128, whole: i128) -> Bool {
  whole != 0 and min(whole, 0) <= part <= max(whole, 0)
}

// Returns the point that's `part / whole` of the way along, or none if that's not on the segment.
fn Segment.point_at(self, part: i128, whole: i128) -> Point? {
  if not is_fraction(part, whole) { return none }
  Point { x: between(@from.x, @to.x, part, whole), y: between(@from.y, @to.y, part, whole) }
}

// A half is rounded up, so that the answer is the same whichever way the segment was drawn.
fn between(from: Coordinate, to: Coordinate, part: i128, whole: i128) -> Coordinate {
  rounding: Round = if from <= to { :half_up } else { :half_down }
  if i128(to - from).mul_div(part, whole, rounding) is some(share)
      and Length.of(share) is some(moved)
      and Coordinate.of(from + moved) is some(coordinate) {
    return coordinate
  }

  panic("a fraction of the way between two coordinates is in range")
}
