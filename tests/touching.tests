// Snaps to where shapes touch. Rounding leaves them a hair apart, or a hair into each other.

import ./driving { curved, first_landing, straight }
import ./plane { Bearing, radians_of, walk }
import /geometry { Point, offset }
import /pointers { Nearby, Position, read_pointer }
import /samples { meter, meters }
import /shapes { Segment, Shape, crossings }
import /snaps { SnapKind }

const slanted = straight(0, 0, 6.92820323, 4)

test "a column that touches a slanted wall has an intersection there" {
  (at, kind) =
    first_landing(0.876025, 0.5, [slanted, curved(0.81602540, 0.58660254, 0.1)], reach: 0.03)
  expect kind == :intersection and at.is_within(2, Point { x: 866_025, y: 500_000 })
}

test "a click meets the end of an arc that leaves a wall along its tangent" {
  expect first_landing(1.75, 1, [slanted, curved(0.23205081, 3.59807621, 3, 300, 90)], reach: 0.15)
    == (Point { x: 1_732_051, y: meter }, :endpoint)
}

fn over_level_wall(center_y: F64) -> (Point, SnapKind?) {
  first_landing(
    3.01,
    0.02,
    [straight(0, 0, 8, 0), curved(3, center_y, 2)],
    [:intersection],
    reach: 0.15,
  )
}

test "a circle touches a wall that it misses or overlaps by two micrometers" {
  expect over_level_wall(each(2.000002, 1.999998)) == (meters(3, 0), :intersection)
}

test "at three micrometers or more, it misses the wall or crosses it" {
  expect over_level_wall(each(2.000003, 2.000004)).1 is none
  expect over_level_wall(1.999997) == (Point { x: 3_003_464, y: 0 }, :intersection)
}

test "circles that overlap by two micrometers touch" {
  (at, kind) = first_landing(
    1.01,
    0.02,
    [curved(0, 0, 1), curved(1.999998, 0, 1)],
    [:intersection],
    reach: 0.15,
  )
  expect kind == :intersection and at.is_within(2, meters(1, 0))
}

type Centimeters = Int where 10 <= it <= 1000

// What a circle touches: a wall, a circle beside it, or a circle around it.
type Other = wall | beside | around

// A circle that touches another shape near the site. Its center is at `angle` from there.
data Scene {
  site: (i32, i32),
  angle: Bearing,
  radius: Centimeters,
  other: Other,
  size: Centimeters,
}

// Goes toward the circle's center, and then to the left. This is all in meters.
fn Scene.place(self, ahead: F64, left: F64 = 0) -> (F64, F64) {
  walk((F64(@site.0) / 997e3, F64(@site.1) / 997e3), radians_of(@angle), ahead, left)
}

// It's moved this many micrometers away from the other shape. Its angles are from the site.
fn Scene.circle(self, moved: F64 = 0, start: F64 = 0, sweep: F64 = 360) -> Nearby {
  radius = F64(@radius) / 100
  center = @place(radius + moved / 1e6)
  curved(center.0, center.1, radius, F64(@angle) / 1e6 + 180 + start, sweep)
}

fn Scene.touched(self) -> Nearby {
  size = F64(@size) / 100
  if @other is :wall {
    (from, to) = (@place(0, -1), @place(0, 2 + size))
    return straight(from.0, from.1, to.0, to.1)
  }

  ahead = if @other is :beside { -size } else { 2 * F64(@radius) / 100 + size }
  center = @place(ahead)
  curved(center.0, center.1, ahead.abs())
}

fn as_read(nearby: Nearby) -> Shape {
  read_pointer(Position { x: 0, y: 0 }, 0, [nearby]).nearby[0].shape
}

// Returns how far a point is from a shape's line or circle, once the library has rounded that.
fn gap_as_read(shape: Shape, point: Point) -> F64 {
  match shape {
    :dot(at) => offset(at, point).length()
    :segment(Segment { from, to }) =>
      offset(from, to).cross(offset(from, point)).abs() / offset(from, to).length()
    :arc(arc) => (offset(arc.center, point).length() - F64(arc.radius)).abs()
  }
}

test "shapes have one intersection if they're less than three micrometers from touching" (
  scene: Scene,
) {
  touched = as_read(scene.touched())
  for quarters in -24..=24 {
    :arc(circle) = as_read(scene.circle(F64(quarters) / 4)) else panic("it has a radius")
    clearance = gap_as_read(touched, circle.center) - F64(circle.radius)
    found = crossings(touched, :arc(circle))
    expect crossings(:arc(circle), touched).size == found.size
    if clearance.abs() > 3 + 1e-6 {
      expect found.size == if clearance > 0 { 0 } else { 2 }
    }

    if clearance.abs() < 3 - 1e-6 {
      expect found.size == 1

      // A wall that ends there has to meet both.
      expect gap_as_read(touched, found[0]) <= 2 + 1e-6
        and gap_as_read(:arc(circle), found[0]) <= 2 + 1e-6
    }
  }
}

test "shapes that were drawn touching have their intersection where they touch" (scene: Scene) {
  (site, pointer) = (scene.place(0), scene.place(0.01, each(-0.02, 0.02)))
  circle = each(scene.circle(), scene.circle(0, -10, 90))
  (at, kind) =
    first_landing(pointer.0, pointer.1, [scene.touched(), circle], [:intersection], reach: 0.15)

  // Rounding turns the shapes by a hair, which moves that place along them.
  turn = 1.5 / if scene.other is :wall { 300.0 } else { F64(scene.radius + scene.size) }
  expect kind == :intersection
  expect (F64(at.x) - site.0 * 1e6).hypot(F64(at.y) - site.1 * 1e6) < 3.5 + turn * F64(scene.radius)
}

test "a click meets the end of any arc that leaves another shape along its tangent" (scene: Scene) {
  (arc, pointer) = (scene.circle(0, 0, each(90.0, -90.0)), scene.place(0.002, each(-0.01, 0.01)))
  kinds = SnapKind.all.filter(kind => kind is not :quadrant)  // One could be nearer.
  (at, kind) = first_landing(pointer.0, pointer.1, [scene.touched(), arc], kinds, reach: 0.15)
  expect kind == :endpoint and as_read(arc).ends().has(at)
}
