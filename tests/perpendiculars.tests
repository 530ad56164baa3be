// Runs a leg up to a wall while a lock or an angle step holds it.

import ./driving {
  clicked, curved, hover, landing, move_to, picked, position, reported, shown, started, straight,
}
import ./plane { gap, radians_of, walk }
import /geometry { Angle, Point, degree, full_turn }
import /measurements { angle_text }
import /picks { AngleStep, Leg }
import /pointers { Nearby, NearbyArc, NearbySegment, Position }
import /prompter { Prompter }
import /samples { after_point, any_length, meter, meters, segment }
import /snaps { SnapKind }
import /tools { Question }

const out_of_square = straight(4.98, -1, 5.06, 3)
const near_crossing = position(5.01, -0.02)

fn from_origin(asks: Question = :point) -> Prompter { started(after_point(asks), ["0;0"]) }

fn locked(degrees: Int, asks: Question = :point) -> Prompter {
  var prompter = from_origin(asks)
  prompter.lock_angle(degrees * degree)
  prompter
}

test "a held leg reaches a wall that's out of square" {
  var prompter = from_origin()
  match each(0..3) {
    0 => prompter.lock_angle(0)
    1 => prompter.set_angle_step(90 * degree)
    else => prompter.set_text("<0")
  }

  move_to(edit prompter, near_crossing, [out_of_square])
  expect landing(prompter) == (meters(5, 0), :edge)
  expect picked(prompter).leg == Leg { length: 5 * meter, angle: 0 }
  expect shown(prompter).pending == [:dot(meters(5, 0)), segment(0, 0, 5, 0)]
}

test "it does so from all around the crossing" {
  var prompter = locked(0)
  for east in -10..=10 {
    for north in -10..=10 {
      hover(edit prompter, 5 + F64(east) * 0.007, F64(north) * 0.007, [out_of_square])
      expect landing(prompter) == (meters(5, 0), :edge)
    }
  }
}

test "a locked leg reaches a circle or an arc whose center is off its ray" {
  var prompter = locked(0)
  move_to(edit prompter, near_crossing, [curved(10, 0.1, 5, sweep: each(360.0, 200.0))])
  expect landing(prompter) == (Point { x: 5_001_000, y: 0 }, :edge)
}

test "a clicked length reaches a wall that's out of square" {
  var prompter = locked(0, any_length)
  move_to(edit prompter, near_crossing, [out_of_square])
  expect clicked(prompter) == :length(5 * meter) and shown(prompter).snap?.kind == :edge
}

test "a locked leg meets a square wall by a perpendicular" {
  var prompter = locked(0)
  move_to(edit prompter, near_crossing, [straight(5, -1, 5, 3)])
  expect landing(prompter) == (meters(5, 0), :perpendicular)
}

test "a leg that isn't held snaps to any foot" {
  var prompter = locked(0)
  if each(true, false) { prompter.lock_angle(none) } else { prompter.set_text("<") }
  move_to(edit prompter, near_crossing, [out_of_square])
  expect landing(prompter) == (Point { x: 4_998_001, y: -99_960 }, :perpendicular)
}

test "a locked leg lines up with an end that's off its ray" {
  var prompter = locked(0)
  hover(edit prompter, 5.05, 2.98, [out_of_square])
  expect landing(prompter) == (Point { x: 5_060_000, y: 0 }, :endpoint)
}

test "a typed length beats a crossing and a foot" {
  var prompter = locked(0)
  move_to(edit prompter, near_crossing, [each(out_of_square, straight(5, -1, 5, 3))])
  prompter.set_text("4,99")
  expect landing(prompter) == (Point { x: 4_990_000, y: 0 }, none)
}

test "a foot that's one micrometer off the ray is passed over" {
  var prompter = locked(0)
  move_to(edit prompter, near_crossing, [straight(4.999999, -5, 5.000002, 10)])
  expect landing(prompter) == (meters(5, 0), :edge)
  prompter.lock_angle(none)
  expect landing(prompter) == (Point { x: 5 * meter, y: -1 }, :perpendicular)
}

test "a foot that's only off the ray by its rounding is met" {
  var prompter = locked(135)
  hover(edit prompter, -3, 3.02, [straight(-4, 2.000001, 0, 6.000001)])
  expect landing(prompter) == (Point { x: -3_000_000, y: 3_000_001 }, :perpendicular)
  expect picked(prompter).leg == Leg { length: 4_242_641, angle: 135 * degree }
}

test "a foot between two very close rays may be on either" {
  var prompter = from_origin()
  prompter.set_angle_step(6)
  hover(edit prompter, 17, 0.02, [straight(17.000001, -17, 16.999998, 34)])
  expect landing(prompter) == (Point { x: 17 * meter, y: 1 }, :perpendicular)
}

test "a foot behind the anchor isn't on the ray" {
  var prompter = locked(0)
  prompter.set_snaps([:perpendicular, :edge])  // The anchor would be an endpoint in reach.
  hover(edit prompter, 0.05, 0, [straight(-0.02, -1, -0.02, 3), straight(0.04, -1, 0.08, 3)])
  expect landing(prompter) == (Point { x: 50_000, y: 0 }, :edge)
}

test "a foot that's passed over doesn't hide a key point that's further away" {
  var prompter = locked(0)
  (other, x, kind) = each(
    (straight(5.05, -0.1, 9, -0.1), 5_050_000, SnapKind.endpoint),
    (straight(4, -0.05, 9, -0.05), 4_999_000, SnapKind.intersection),
    (straight(5.02, -1, 5.02, 3), 5_020_000, SnapKind.perpendicular),
  )

  hover(edit prompter, 5, -0.09, [out_of_square, other])

  // The intersection is on a wall that the ray crosses, so it's only lined up with if edges are
  // off.
  if kind is :intersection {
    expect landing(prompter) == (meters(5, 0), :edge)
    prompter.set_snaps(SnapKind.all.filter(each => each is not :edge))
  }

  expect landing(prompter) == (Point { x, y: 0 }, kind)
}

test "a foot that's passed over doesn't steer a typed length" {
  var prompter = from_origin()
  prompter.set_angle_step(degree)
  move_to(edit prompter, near_crossing, [out_of_square])
  prompter.set_text("4")
  expect landing(prompter) == (meters(4, 0), none)
}

// The ways to hold a leg on a ray.
type Hold = lock | entered | typed | typed_over_lock | lock_over_step | step | step_after_unlocking

type Form = straight | circle | convex_arc | concave_arc

// A wall that's square to a ray, or nearly so, between 1 and 18 m along it.
data Scene {
  anchor: (i32, i32),
  step: AngleStep,
  multiple: u16,
  hold: Hold,
  form: Form,
  remoteness: u16,
  // How far the foot is to the left of the ray, in micrometers.
  aside: i16,
  // How far the pointer is past the wall, and to the left of the ray.
  pointer: (i16, i16),
}

fn Scene.angle(self) -> Angle { Int(@multiple) % full_turn.ceil_div(@step) * @step }

fn Scene.radians(self) -> F64 { radians_of(@angle()) }

fn Scene.distance(self) -> F64 { 1e6 + F64(@remoteness) * 257 }

// Goes from the anchor, and then to the left. This is all in micrometers.
fn Scene.place(self, radians: F64, ahead: F64, left: F64 = 0) -> Position {
  (x, y) = walk((F64(@anchor.0), F64(@anchor.1)), radians, ahead, left)
  Position { x, y }
}

fn Scene.wall(self) -> Nearby {
  (way, distance) = (@radians() + (F64(@aside) / @distance()).asin(), @distance())
  (center, start, sweep) = match @form {
    :straight => {
      (from, to) = (@place(way, distance, -1e6), @place(way, distance, 3e6))
      return reported(:segment(NearbySegment { from, to }))
    }
    :circle => (distance + 3e7, 0.0, 360e6)
    :convex_arc => (distance + 3e7, way.to_degrees() + 170, 50e6)
    :concave_arc => (distance - 3e7, way.to_degrees() - 10, 50e6)
  }

  reported(:arc(NearbyArc { center: @place(way, center), radius: 3e7, start: start * 1e6, sweep }))
}

fn Scene.free(self, asks: Question) -> Prompter {
  var prompter = started(after_point(asks))
  move_to(edit prompter, @place(0, 0))
  _ = prompter.click()
  pointer = @place(@radians(), @distance() + F64(@pointer.0), F64(@pointer.1))
  move_to(edit prompter, pointer, [@wall()])
  prompter
}

fn Scene.held(self, asks: Question) -> Prompter {
  var prompter = @free(asks)
  if @hold is :lock | :lock_over_step { prompter.lock_angle(@angle()) }
  if @hold is :typed_over_lock | :step_after_unlocking { prompter.lock_angle(@angle() + degree) }
  if @hold is :lock_over_step | :step | :step_after_unlocking { prompter.set_angle_step(@step) }
  if @hold is :step_after_unlocking { prompter.set_text("<") }
  if @hold is :entered | :typed | :typed_over_lock {
    prompter.set_text("<{angle_text(@angle() - full_turn)}")
  }

  if @hold is :entered { _ = prompter.enter() }
  prompter
}

// Whether a point near the wall is less than a micrometer from a ray that the leg may take.
fn Scene.is_on_a_ray(self, point: Point) -> Bool {
  (east, north) = (F64(point.x - @anchor.0), F64(point.y - @anchor.1))
  bearing = (north.atan2(east).to_degrees() * 1e6).floor_mod(360e6)
  below = (bearing / F64(@step)).floor() * F64(@step)
  rays: List<F64> = match @hold {
    :step | :step_after_unlocking => [below, min(below + F64(@step), 360e6)]
    else => [F64(@angle())]
  }

  // A point that's exactly a micrometer off can be measured a hair nearer.
  rays.any(ray => (east.hypot(north) * ((bearing - ray) / 1e6).to_radians().sin()).abs() < 1 - 1e-7)
}

test "a foot on a held ray is met exactly, and any other counts for nothing" (scene: Scene) {
  var free = scene.free(:point), held = scene.held(:point)
  free.set_snaps([:perpendicular])
  foot = picked(free).at
  if scene.is_on_a_ray(foot) {
    held.set_snaps([:perpendicular, :edge])
    expect landing(held) == (foot, :perpendicular)
  } else {
    view = shown(held)
    held.set_snaps(SnapKind.all.filter(kind => kind is not :perpendicular))
    expect view == shown(held)
  }
}

test "a held leg that's run up to a wall ends on it, and stays on its ray" (scene: Scene) {
  var prompter = scene.held(:point)
  prompter.set_snaps([:perpendicular, :edge])
  pick = picked(prompter)

  // The wall and the point are each rounded by up to 0.71 micrometers.
  expect gap(scene.wall(), pick.at) < 1.5 and scene.is_on_a_ray(pick.at)

  // A lock can't be typed where a length is asked for.
  if scene.hold is :lock | :lock_over_step | :step {
    var measuring = scene.held(any_length)
    measuring.set_snaps([:perpendicular, :edge])
    expect clicked(measuring) is :length(length) and pick.leg?.length == length
    expect shown(measuring).snap == shown(prompter).snap
  }
}
