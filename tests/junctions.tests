// Ends one shape near another. They have an intersection there if it's within two micrometers.

import ./driving { curved, first_landing, straight }
import /arcs { Arc, Turn }
import /geometry { Coordinate, Length, Point, max_coordinate }
import /shapes { Segment, Shape, crossings }
import /snaps { Feature, Pointer, SnapKind, SnapSettings, find_snap }

const all_but_endpoints = SnapKind.all.filter(kind => kind is not :endpoint)

test "a partition that ends on a slanted wall has an intersection there" {
  (walls, junction) =
    ([straight(4, -1, 5, 2), straight(0, 0, 4.333333, 0)], Point { x: 4_333_333, y: 0 })
  expect first_landing(4.35, 0.04, walls, all_but_endpoints) == (junction, :intersection)
  expect first_landing(4.35, 0.04, walls, SnapKind.all) == (junction, :endpoint)
}

test "a partition that ends on a curved wall has one too" {
  walls = [curved(10, 1, 5), straight(0, 0, 5.10102, 0)]
  expect first_landing(5.11, 0.04, walls, all_but_endpoints)
    == (Point { x: 5_101_020, y: 0 }, :intersection)
}

test "a partition that ends three micrometers short has none" {
  walls = [straight(4, -1, 5, 2), straight(0, 0, 4.33333, 0)]
  expect first_landing(4.35, 0.04, walls, all_but_endpoints)
    == (Point { x: 4_347_000, y: 41_000 }, :edge)
}

// The rest is on a drawing so small that many ends are close to that limit. Distances are measured
// here by angles, in floats.
type Small = Int where -8 <= it <= 8
type Radius = Int where 1 <= it <= 8
data Spot { x: Small, y: Small }
type Drawn = dot(Spot) | segment(Spot, Spot) | arc(Spot, Radius, Turn, Turn)

// The drawing is this far east and north.
type Remoteness = Coordinate where it.abs() <= max_coordinate - 100

fn Spot.from(self, origin: Point) -> Point { Point { x: origin.x + @x, y: origin.y + @y } }

fn Drawn.around(self, origin: Point) -> Shape {
  match self {
    :dot(at) => :dot(at.from(origin))
    :segment(from, to) => :segment(Segment { from: from.from(origin), to: to.from(origin) })
    :arc(center, radius, start, sweep) =>
      :arc(Arc { center: center.from(origin), radius, start, sweep })
  }
}

fn distance(a: Point, b: Point) -> F64 { F64(b.x - a.x).hypot(F64(b.y - a.y)) }

fn bearing(from: Point, to: Point) -> F64 { F64(to.y - from.y).atan2(F64(to.x - from.x)) }

fn distance_to(shape: Shape, point: Point) -> F64 {
  var gaps = shape.ends().map(end => distance(end, point))
  if shape is :segment(Segment { from, to }) {
    (length, turn) = (distance(from, point), bearing(from, point) - bearing(from, to))
    if 0 <= length * turn.cos() <= distance(from, to) { gaps.push(length * turn.sin().abs()) }
  }

  if shape is :arc(arc) {
    turned = (bearing(arc.center, point).to_degrees() * 1e6 - F64(arc.start)).floor_mod(360e6)
    if turned <= F64(arc.sweep) or point == arc.center {
      gaps.push((distance(arc.center, point) - F64(arc.radius)).abs())
    }
  }

  gaps.min_by(each => each) else panic("only a circle has no ends")
}

fn have_no_intersections(a: Shape, b: Shape) -> Bool {
  match (a, b) {
    (:dot(_), _) | (_, :dot(_)) => true
    (:segment(first), :segment(second)) => (first.to.x - first.from.x)
        * (second.to.y - second.from.y)
      == (first.to.y - first.from.y) * (second.to.x - second.from.x)
    (:segment(line), :arc(_)) | (:arc(_), :segment(line)) => line.from == line.to  // It's a dot.
    (:arc(first), :arc(second)) => first.center == second.center
  }
}

fn intersections(a: Shape, b: Shape) -> List<Point> {
  if have_no_intersections(a, b) { return [] }
  crossings(a, b)
    + a.ends().filter(end => distance_to(b, end) <= 2 + 1e-9)
    + b.ends().filter(end => distance_to(a, end) <= 2 + 1e-9)
}

fn expect_nearest(a: Shape, b: Shape, at: Point, reach: Length) {
  pointer = Pointer { at, reach, nearby: [a, b].map(shape => Feature { object: 1, shape }) }
  snap = find_snap(pointer, none, SnapSettings { kinds: [:intersection] }, _ => true)

  // Where two arcs of one radius cross on half a micrometer, either may be the one to round it.
  expect [intersections(a, b), intersections(b, a)].any(places => {
    in_reach = places.filter(place => distance(place, at) <= F64(reach))
    snap?.at == in_reach.min_by(place => (place.squared_distance(at), place.x, place.y))
  })
}

test "an end is an intersection just if it's within two micrometers of the other shape" (
  fixed: Drawn,
  moving: Drawn,
  pointer: Spot,
  far: Remoteness,
) {
  origin = Point { x: far, y: far }
  for x in -8..=8 {
    for y in -8..=8 {
      (a, b) = (fixed.around(origin), moving.around(Spot { x, y }.from(origin)))
      for end in a.ends() + b.ends() { expect_nearest(a, b, end, 0) }
      expect_nearest(a, b, pointer.from(origin), 100)
    }
  }
}
