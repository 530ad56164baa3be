// Ends a held leg where its ray crosses the wall that it's aimed at.

import ./driving { clicked, curved, hover, landing, picked, shown, started, straight }
import ./plane { Bearing, gap, radians_of, walk }
import /geometry { Point, degree }
import /picks { Leg }
import /pointers { Nearby, NearbySegment }
import /prompter { Prompter }
import /samples { after_point, any_length, chain, line, meter, meters }
import /snaps { SnapKind }
import /tools { Question }

type Hold = lock | step

// The leg is held to the east of the origin, and the reach is 15 cm.
fn aimed(x: F64, y: F64, nearby: [Nearby], asks: Question = :point) -> Prompter {
  var prompter = started(after_point(asks), ["0;0"])
  match each(Hold.all) {
    :lock => prompter.lock_angle(0)
    :step => prompter.set_angle_step(90 * degree)
  }

  hover(edit prompter, x, y, nearby, reach: 0.15)
  prompter
}

test "a held wall reaches the far side of a round wall" {
  (x, y) = each((7.95, -0.08), (8.05, 0.08))
  expect landing(aimed(x, y, [curved(6, 1.5, 2.5)])) == (meters(8, 0), :edge)
}

test "so does a clicked length" {
  prompter = aimed(7.95, -0.08, [curved(6, 1.5, 2.5)], any_length)
  expect clicked(prompter) == :length(8 * meter) and shown(prompter).snap?.kind == :edge
}

test "a crossing in reach of the pointer counts, though the snap is further from it" {
  // The pointer is inside a tight bend, near its end, and 14.5 cm from where the ray crosses it.
  var prompter = aimed(5.065, 0, [curved(5, -0.06, 0.1, 40, 110)])
  prompter.set_snaps([:edge])
  expect landing(prompter) == (Point { x: 4_920_000, y: 0 }, :edge)
}

// The ray crosses it at 4.9 m, and its midpoint is at (5, 0.1).
const slanted = straight(4, -0.9, 6, 1.1)
const crossing = Point { x: 4_900_000, y: 0 }

test "a held wall stops at the wall that it's aimed at, and not level with its midpoint" {
  prompter = aimed(4.9, 0, [slanted])
  expect landing(prompter) == (crossing, :edge)
  expect shown(prompter).snap is some(snap) and snap.at == crossing and snap.on?.object == 1
  expect picked(prompter).leg == Leg { length: crossing.x, angle: 0 }
}

test "a clicked length stops there too" {
  prompter = aimed(4.9, 0, [slanted], any_length)
  expect clicked(prompter) == :length(crossing.x) and shown(prompter).snap?.kind == :edge
}

test "with edge snaps off, it's lined up with the midpoint" {
  var prompter = aimed(4.9, 0, [slanted])
  prompter.set_snaps(SnapKind.all.filter(kind => kind is not :edge))
  expect landing(prompter) == (meters(5, 0), :midpoint)
}

test "it's lined up with an end, if the crossing is out of reach" {
  expect landing(aimed(6, 1.1, [slanted])) == (meters(6, 0), :endpoint)
}

// The partition starts at (4.95, `y`), which is on the wall at 0.05.
fn by_partition(y: F64) -> Prompter {
  aimed(4.92, 0.03, [straight(4.95, y, 4.95, 3, object: 2), straight(4, -0.9, 8, 3.1)])
}

test "it stops at a wall that another's end is on" {
  prompter = by_partition(each(0.05, 0.050002))
  expect landing(prompter) == (crossing, :edge) and shown(prompter).snap?.on?.object == 1
}

test "it passes a wall that the end is more than two micrometers from" {
  expect landing(by_partition(0.050003)) == (Point { x: 4_950_000, y: 0 }, :endpoint)
}

test "a key point on the ray still wins" {
  prompter = aimed(7.9, 0.02, [curved(7.95, 0.12, 0.13), straight(7.9, 0, 7.9, -3)])
  expect landing(prompter) == (Point { x: 7_900_000, y: 0 }, :endpoint)
}

test "the crossing that's nearest to the pointer wins, whichever is reported first" {
  (left, right) = (straight(5, 0.03, 4, -0.97, object: 1), straight(5, 0.03, 6, -0.97, object: 2))
  (x, end, object) = each((4.99, 4_970_000, u64(1)), (5.01, 5_030_000, u64(2)))
  prompter = aimed(x, 0.03, each([left, right], [right, left]))
  expect landing(prompter) == (Point { x: end, y: 0 }, :edge)
  expect shown(prompter).snap?.on?.object == object
}

test "so does the nearer of a column's two crossings" {
  (x, end) = each((4.99, 4_940_000), (5.01, 5_060_000))
  expect landing(aimed(x, -0.02, [curved(5, 0.08, 0.1)])) == (Point { x: end, y: 0 }, :edge)
}

test "of two that are equally near, a key point takes the western, and an edge snap the first" {
  // The ray runs west, and the pointer is on the column's southern quadrant.
  var prompter = aimed(-5, -0.02, [curved(-5, 0.08, 0.1)])
  prompter.lock_angle(180 * degree)
  expect landing(prompter) == (Point { x: -5_060_000, y: 0 }, :edge)
  prompter.set_snaps([:edge])
  expect landing(prompter) == (Point { x: -4_940_000, y: 0 }, :edge)
}

test "a crossing that's out of the pointer's reach can stop an edge snap, and not a key point" {
  // The pointer is on the wall's midpoint, 1 m from the ray and 10 cm past where it crosses.
  var prompter = aimed(5, 1, [straight(4.8, -1, 5.2, 3)])
  expect landing(prompter) == (meters(5, 0), :midpoint)
  prompter.set_snaps([:edge])
  expect landing(prompter) == (crossing, :edge)
}

test "leaving the wall that the ray starts on is no crossing" {
  // Its rounding has left the anchor a hair behind it.
  prompter = aimed(0.1, 0.05, [straight(-0.999999, -0.5, 0.100001, 0.05)])
  expect landing(prompter) == (Point { x: 100_001, y: 0 }, :endpoint)
}

test "a key point behind the anchor doesn't hide a crossing that's ahead" {
  var prompter = aimed(0, 0.05, [straight(-0.01, 0.06, 3.05, -3)])
  prompter.lock_angle(0)
  expect landing(prompter) == (Point { x: 50_000, y: 0 }, :edge)
}

test "a wall that's only been placed stops a held leg too" {
  var prompter = started(chain(), ["4;-0,9", "6;1,1", "0;0"], draft: "<0")
  hover(edit prompter, 4.9, 0, reach: 0.15)
  expect shown(prompter).snap is some(snap) and snap.at == crossing and snap.on?.object is none
}

test "a typed length isn't stopped" {
  var prompter = aimed(4.9, 0, [slanted])
  prompter.set_text("7")
  expect landing(prompter) == (meters(7, 0), none)
}

// Measurements are round, since that's what makes exact ties.
type Decimeters = Int where 4 <= it <= 100
type Centimeters = Int where 5 <= it <= 20
type Quarters = Int where -4 <= it <= 12
type Slant = Int where 20 <= it <= 160

type Form =
  // It's at this many degrees to the ray.
  | flat(Slant)
  // Its circle also crosses the ray's line at this many quarters of the distance, and its center is
  // this many decimeters to the left.
  | round(Quarters, i8)
  // A half circle of this radius, which crosses the ray at this slant, near its end.
  | bend(Centimeters, Slant)

// A wall that a ray crosses, `distance` from its start.
data Scene { site: (i32, i32), angle: Bearing, distance: Decimeters, form: Form }

// Goes along the ray and then to its left. This is all in meters.
fn Scene.place(self, ahead: F64, left: F64 = 0) -> (F64, F64) {
  walk((F64(@site.0) / 1e6, F64(@site.1) / 1e6), radians_of(@angle), ahead, left)
}

// Goes from the crossing, at some degrees to the ray.
fn Scene.from_crossing(self, degrees: F64, length: F64) -> (F64, F64) {
  radians = degrees.to_radians()
  @place(F64(@distance) / 10 + length * radians.cos(), length * radians.sin())
}

fn Scene.wall(self) -> Nearby {
  match @form {
    :flat(slant) => {
      (from, to) = (@from_crossing(F64(slant), -1), @from_crossing(F64(slant), 3))
      straight(from.0, from.1, to.0, to.1)
    }
    :round(quarters, left) => {
      // With both crossings in one place, the ray would only touch it.
      other = F64(@distance * if quarters == 4 { 5 } else { quarters }) / 40
      (half_chord, aside) = ((F64(@distance) / 10 - other) / 2, F64(left) / 10)
      center = @place(other + half_chord, aside)
      curved(center.0, center.1, half_chord.hypot(aside))
    }
    :bend(centimeters, slant) => {
      (radius, outward) = (F64(centimeters) / 100, F64(slant + 90))
      center = @from_crossing(outward, -radius)
      curved(center.0, center.1, radius, F64(@angle) / 1e6 + outward - 10, 180)
    }
  }
}

fn Scene.ray(self) -> Nearby {
  (from, to) = (@place(0), @place(20))
  straight(from.0, from.1, to.0, to.1)
}

fn Scene.locked(self) -> Prompter {
  var prompter = started(line(), ["{@site.0} mm/1000;{@site.1} mm/1000"])
  prompter.lock_angle(@angle)
  prompter
}

test "a held click that snaps to an edge ends on it, if its ray crosses it within reach" (
  scene: Scene,
) {
  var prompter = scene.locked()
  prompter.set_snaps([:edge])
  for degrees in 0..360 by 15 {
    for length in [0.03, 0.09, 0.149] {
      (x, y) = scene.from_crossing(F64(degrees), length)
      hover(edit prompter, x, y, [scene.wall()], reach: 0.15)
      (at, kind) = landing(prompter)

      // The wall's center and radius are rounded, and so is the point.
      expect kind == :edge and gap(scene.wall(), at) < 2
    }
  }
}

// Returns the place on a wall's line or circle that's nearest to (x, y), in meters.
fn onto(wall: Nearby, x: F64, y: F64) -> (F64, F64) {
  (base, x_part, y_part) = match wall.shape {
    :dot(at) => (at, 0.0, 0.0)
    :segment(NearbySegment { from, to }) => {
      (east, north) = (to.x - from.x, to.y - from.y)
      share = ((x * 1e6 - from.x) * east + (y * 1e6 - from.y) * north) / east.hypot(north).powi(2)
      (from, east * share, north * share)
    }
    :arc(arc) => {
      way = (y * 1e6 - arc.center.y).atan2(x * 1e6 - arc.center.x)
      (arc.center, arc.radius * way.cos(), arc.radius * way.sin())
    }
  }

  ((base.x + x_part) / 1e6, (base.y + y_part) / 1e6)
}

test "no key point on that wall takes the click off it, or off its ray" (scene: Scene, aside: i8) {
  // A post stands on the wall, a little to the side of the ray. A bend has its own end there.
  (wall, near) = (scene.wall(), scene.from_crossing(90, F64(aside) / 1000))
  (post_x, post_y) = onto(wall, near.0, near.1)
  post = straight(post_x, post_y, post_x, post_y, object: 2)
  nearby: List<Nearby> = if scene.form is :bend(_, _) { [wall] } else { [post, wall] }

  var prompter = scene.locked()
  prompter.set_snaps(SnapKind.all.filter(kind => kind is not :center))  // It isn't on the wall.
  length = each(0.03, 0.149)
  for degrees in 0..360 by 30 {
    (x, y) = scene.from_crossing(F64(degrees), length)
    hover(edit prompter, x, y, nearby, reach: 0.15)
    (at, kind) = landing(prompter)
    expect gap(wall, at) < 2 and gap(scene.ray(), at) < if kind == :endpoint { 10.0 } else { 1.0 }
  }
}
