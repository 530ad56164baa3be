// Runs a leg up to a wall while a lock or an angle step holds it.

import ./plane { gap, radians_of, walk }
import /geometry { Angle, Point, degree, full_turn }
import /measurements { angle_text }
import /picks { AngleStep, Leg, Pick }
import /pointers { Nearby, NearbyArc, NearbySegment, NearbyShape, Position }
import /previews { View }
import /prompter { Prompter }
import /samples { after_point, any_length, meter, meters, segment }
import /snaps { SnapKind }
import /tools { Answer, Question }

const reach = 100_000.0

// These two take meters.
fn position(x: F64, y: F64) -> Position { Position { x: x * 1e6, y: y * 1e6 } }

fn straight(x1: F64, y1: F64, x2: F64, y2: F64) -> NearbyShape {
  :segment(NearbySegment { from: position(x1, y1), to: position(x2, y2) })
}

const out_of_square = straight(4.98, -1, 5.06, 3)
const near_crossing = position(5.01, -0.02)

fn started(asks: Question = :point, anchor: Point = meters(0, 0)) -> Prompter {
  var prompter = Prompter.new(:meters)
  prompter.start(after_point(asks))
  prompter.hover([], Position { x: F64(anchor.x), y: F64(anchor.y) })
  _ = prompter.click()
  prompter
}

fn locked(degrees: Int, asks: Question = :point) -> Prompter {
  var prompter = started(asks)
  prompter.lock_angle(degrees * degree)
  prompter
}

fn Prompter.hover(edit self, shapes: [NearbyShape], at: Position = near_crossing) {
  @move_pointer(at, reach, shapes.map(shape => Nearby { object: 1, shape }))
}

fn Prompter.shown(self) -> View { @view() else panic("no command is running") }

// Returns what a click would answer, and expects the preview to agree.
fn Prompter.clicked(self) -> Answer {
  var trial = copy self
  group = trial.click() else panic("the command didn't finish")
  expect @shown().proposal == :answer(group.answers[1])
  group.answers[1]
}

fn Prompter.picked(self) -> Pick {
  :point(pick) = @clicked() else panic("the answer isn't a point")
  expect @shown().snap == if pick.source is :snapped(snap) { snap } else { none }
  pick
}

fn Prompter.landing(self) -> (Point, SnapKind?) { (@picked().at, @shown().snap?.kind) }

test "a held leg reaches a wall that's out of square" {
  var prompter = started()
  match each(0..3) {
    0 => prompter.lock_angle(0)
    1 => prompter.set_angle_step(90 * degree)
    else => prompter.set_text("<0")
  }

  prompter.hover([out_of_square])
  expect prompter.landing() == (meters(5, 0), :edge)
  expect prompter.picked().leg == Leg { length: 5 * meter, angle: 0 }
  expect prompter.shown().pending == [:dot(meters(5, 0)), segment(0, 0, 5, 0)]
}

test "it does so from all around the crossing" {
  var prompter = locked(0)
  for east in -10..=10 {
    for north in -10..=10 {
      prompter.hover([out_of_square], position(5 + F64(east) * 0.007, F64(north) * 0.007))
      expect prompter.landing() == (meters(5, 0), :edge)
    }
  }
}

test "a locked leg reaches a circle or an arc whose center is off its ray" {
  var prompter = locked(0)
  curve = NearbyArc { center: position(10, 0.1), radius: 5e6, start: 0, sweep: each(360e6, 200e6) }
  prompter.hover([:arc(curve)])
  expect prompter.landing() == (Point { x: 5_001_000, y: 0 }, :edge)
}

test "a clicked length reaches a wall that's out of square" {
  var prompter = locked(0, any_length)
  prompter.hover([out_of_square])
  expect prompter.clicked() == :length(5 * meter) and prompter.shown().snap?.kind == :edge
}

test "a locked leg meets a square wall by a perpendicular" {
  var prompter = locked(0)
  prompter.hover([straight(5, -1, 5, 3)])
  expect prompter.landing() == (meters(5, 0), :perpendicular)
}

test "a leg that isn't held snaps to any foot" {
  var prompter = locked(0)
  if each(true, false) { prompter.lock_angle(none) } else { prompter.set_text("<") }
  prompter.hover([out_of_square])
  expect prompter.landing() == (Point { x: 4_998_001, y: -99_960 }, :perpendicular)
}

test "a locked leg lines up with an end that's off its ray" {
  var prompter = locked(0)
  prompter.hover([out_of_square], position(5.05, 2.98))
  expect prompter.landing() == (Point { x: 5_060_000, y: 0 }, :endpoint)
}

test "a typed length beats a crossing and a foot" {
  var prompter = locked(0)
  prompter.hover([each(out_of_square, straight(5, -1, 5, 3))])
  prompter.set_text("4,99")
  expect prompter.landing() == (Point { x: 4_990_000, y: 0 }, none)
}

test "a foot that's one micrometer off the ray is passed over" {
  var prompter = locked(0)
  prompter.hover([straight(4.999999, -5, 5.000002, 10)])
  expect prompter.landing() == (meters(5, 0), :edge)
  prompter.lock_angle(none)
  expect prompter.landing() == (Point { x: 5 * meter, y: -1 }, :perpendicular)
}

test "a foot that's only off the ray by its rounding is met" {
  var prompter = locked(135)
  prompter.hover([straight(-4, 2.000001, 0, 6.000001)], position(-3, 3.02))
  expect prompter.landing() == (Point { x: -3_000_000, y: 3_000_001 }, :perpendicular)
  expect prompter.picked().leg == Leg { length: 4_242_641, angle: 135 * degree }
}

test "a foot between two very close rays may be on either" {
  var prompter = started()
  prompter.set_angle_step(6)
  prompter.hover([straight(17.000001, -17, 16.999998, 34)], position(17, 0.02))
  expect prompter.landing() == (Point { x: 17 * meter, y: 1 }, :perpendicular)
}

test "a foot behind the anchor isn't on the ray" {
  var prompter = locked(0)
  prompter.set_snaps([:perpendicular, :edge])  // The anchor would be an endpoint in reach.
  prompter.hover([straight(-0.02, -1, -0.02, 3), straight(0.04, -1, 0.08, 3)], position(0.05, 0))
  expect prompter.landing() == (Point { x: 50_000, y: 0 }, :edge)
}

test "a foot that's passed over doesn't hide a key point that's further away" {
  var prompter = locked(0)
  (other, x, kind) = each(
    (straight(5.05, -0.1, 9, -0.1), 5_050_000, SnapKind.endpoint),
    (straight(4, -0.05, 9, -0.05), 4_999_000, SnapKind.intersection),
    (straight(5.02, -1, 5.02, 3), 5_020_000, SnapKind.perpendicular),
  )

  prompter.hover([out_of_square, other], position(5, -0.09))

  // The intersection is on a wall that the ray crosses, so it's only lined up with if edges are
  // off.
  if kind is :intersection {
    expect prompter.landing() == (meters(5, 0), :edge)
    prompter.set_snaps(SnapKind.all.filter(each => each is not :edge))
  }

  expect prompter.landing() == (Point { x, y: 0 }, kind)
}

test "a foot that's passed over doesn't steer a typed length" {
  var prompter = started()
  prompter.set_angle_step(degree)
  prompter.hover([out_of_square])
  prompter.set_text("4")
  expect prompter.landing() == (meters(4, 0), none)
}

// The ways to hold a leg on a ray.
type Hold = lock | entered | typed | typed_over_lock | lock_over_step | step | step_after_unlocking

type Form = straight | circle | convex_arc | concave_arc

// A wall that's square to a ray, or nearly so, between 1 and 18 m along it.
data Scene {
  anchor: (i32, i32),
  step: AngleStep,
  multiple: u16,
  hold: Hold,
  form: Form,
  remoteness: u16,
  // How far the foot is to the left of the ray, in micrometers.
  aside: i16,
  // How far the pointer is past the wall, and to the left of the ray.
  pointer: (i16, i16),
}

fn Scene.angle(self) -> Angle { Int(@multiple) % full_turn.ceil_div(@step) * @step }

fn Scene.radians(self) -> F64 { radians_of(@angle()) }

fn Scene.distance(self) -> F64 { 1e6 + F64(@remoteness) * 257 }

// Goes from the anchor, and then to the left. This is all in micrometers.
fn Scene.place(self, radians: F64, ahead: F64, left: F64 = 0) -> Position {
  (x, y) = walk((F64(@anchor.0), F64(@anchor.1)), radians, ahead, left)
  Position { x, y }
}

fn Scene.wall(self) -> NearbyShape {
  (way, distance) = (@radians() + (F64(@aside) / @distance()).asin(), @distance())
  (center, start, sweep) = match @form {
    :straight => {
      (from, to) = (@place(way, distance, -1e6), @place(way, distance, 3e6))
      return :segment(NearbySegment { from, to })
    }
    :circle => (distance + 3e7, 0.0, 360e6)
    :convex_arc => (distance + 3e7, way.to_degrees() + 170, 50e6)
    :concave_arc => (distance - 3e7, way.to_degrees() - 10, 50e6)
  }

  :arc(NearbyArc { center: @place(way, center), radius: 3e7, start: start * 1e6, sweep })
}

fn Scene.free(self, asks: Question) -> Prompter {
  var prompter = started(asks, Point { x: @anchor.0, y: @anchor.1 })
  prompter.hover([@wall()], @place(@radians(), @distance() + F64(@pointer.0), F64(@pointer.1)))
  prompter
}

fn Scene.held(self, asks: Question) -> Prompter {
  var prompter = @free(asks)
  if @hold is :lock | :lock_over_step { prompter.lock_angle(@angle()) }
  if @hold is :typed_over_lock | :step_after_unlocking { prompter.lock_angle(@angle() + degree) }
  if @hold is :lock_over_step | :step | :step_after_unlocking { prompter.set_angle_step(@step) }
  if @hold is :step_after_unlocking { prompter.set_text("<") }
  if @hold is :entered | :typed | :typed_over_lock {
    prompter.set_text("<{angle_text(@angle() - full_turn)}")
  }

  if @hold is :entered { _ = prompter.enter() }
  prompter
}

// Whether a point near the wall is less than a micrometer from a ray that the leg may take.
fn Scene.is_on_a_ray(self, point: Point) -> Bool {
  (east, north) = (F64(point.x - @anchor.0), F64(point.y - @anchor.1))
  bearing = (north.atan2(east).to_degrees() * 1e6).floor_mod(360e6)
  below = (bearing / F64(@step)).floor() * F64(@step)
  rays: List<F64> = match @hold {
    :step | :step_after_unlocking => [below, min(below + F64(@step), 360e6)]
    else => [F64(@angle())]
  }

  // A point that's exactly a micrometer off can be measured a hair nearer.
  rays.any(ray => (east.hypot(north) * ((bearing - ray) / 1e6).to_radians().sin()).abs() < 1 - 1e-7)
}

test "a foot on a held ray is met exactly, and any other counts for nothing" (scene: Scene) {
  var free = scene.free(:point), held = scene.held(:point)
  free.set_snaps([:perpendicular])
  foot = free.picked().at
  if scene.is_on_a_ray(foot) {
    held.set_snaps([:perpendicular, :edge])
    expect held.landing() == (foot, :perpendicular)
  } else {
    view = held.shown()
    held.set_snaps(SnapKind.all.filter(kind => kind is not :perpendicular))
    expect view == held.shown()
  }
}

test "a held leg that's run up to a wall touches it, and stays on its ray" (scene: Scene) {
  var prompter = scene.held(:point)
  prompter.set_snaps([:perpendicular, :edge])
  pick = prompter.picked()

  // The wall and the point are each rounded by up to 0.71 micrometers.
  expect gap(Nearby { object: 1, shape: scene.wall() }, pick.at) < 1.5
    and scene.is_on_a_ray(pick.at)

  // A lock can't be typed where a length is asked for.
  if scene.hold is :lock | :lock_over_step | :step {
    var measuring = scene.held(any_length)
    measuring.set_snaps([:perpendicular, :edge])
    expect measuring.clicked() is :length(length) and pick.leg?.length == length
    expect measuring.shown().snap == prompter.shown().snap
  }
}
