// Runs a leg up to a wall while a lock or an angle step holds it.

import /geometry { Point, degree }
import /picks { Leg, Pick }
import /pointers { Nearby, NearbyArc, NearbySegment, NearbyShape, Position }
import /previews { View }
import /prompter { Prompter }
import /samples { meter, meters, point_step, segment }
import /snaps { SnapKind }
import /tools { Answer, Limits, Question, Step, Tool }

const reach = 100_000.0
const any_length = Question.length(Limits { least: 1, most: Int.max_value() })

// These two take meters.
fn position(x: F64, y: F64) -> Position { Position { x: x * 1e6, y: y * 1e6 } }

fn straight(x1: F64, y1: F64, x2: F64, y2: F64) -> NearbyShape {
  :segment(NearbySegment { from: position(x1, y1), to: position(x2, y2) })
}

const out_of_square = straight(4.98, -1, 5.06, 3)
const near_crossing = position(5.01, -0.02)

fn started(asks: Question = :point, anchor: Point = meters(0, 0)) -> Prompter {
  var prompter = Prompter.new(:meters)
  prompter.start(Tool { name: "Mur", steps: [point_step("De"), Step { prompt: "À", asks }] })
  prompter.hover([], Position { x: F64(anchor.x), y: F64(anchor.y) })
  _ = prompter.click()
  prompter
}

fn locked(degrees: Int, asks: Question = :point) -> Prompter {
  var prompter = started(asks)
  prompter.lock_angle(degrees * degree)
  prompter
}

fn Prompter.hover(edit self, shapes: [NearbyShape], at: Position = near_crossing) {
  @move_pointer(at, reach, shapes.map(shape => Nearby { object: 1, shape }))
}

fn Prompter.shown(self) -> View { @view() else panic("no command is running") }

// Returns what a click would answer, and expects the preview to agree.
fn Prompter.clicked(self) -> Answer {
  var trial = copy self
  group = trial.click() else panic("the command didn't finish")
  expect @shown().proposal == :answer(group.answers[1])
  group.answers[1]
}

fn Prompter.picked(self) -> Pick {
  :point(pick) = @clicked() else panic("the answer isn't a point")
  expect @shown().snap == if pick.source is :snapped(snap) { snap } else { none }
  pick
}

fn Prompter.landing(self) -> (Point, SnapKind?) { (@picked().at, @shown().snap?.kind) }

test "a held leg reaches a wall that's out of square" {
  var prompter = started()
  match each(0..3) {
    0 => prompter.lock_angle(0)
    1 => prompter.set_angle_step(90 * degree)
    else => prompter.set_text("<0")
  }

  prompter.hover([out_of_square])
  expect prompter.landing() == (meters(5, 0), :edge)
  expect prompter.picked().leg == Leg { length: 5 * meter, angle: 0 }
  expect prompter.shown().pending == [:dot(meters(5, 0)), segment(0, 0, 5, 0)]
}

test "it does so from all around the crossing" {
  var prompter = locked(0)
  for east in -10..=10 {
    for north in -10..=10 {
      prompter.hover([out_of_square], position(5 + F64(east) * 0.007, F64(north) * 0.007))
      expect prompter.landing() == (meters(5, 0), :edge)
    }
  }
}

test "a locked leg reaches a circle or an arc whose center is off its ray" {
  var prompter = locked(0)
  curve = NearbyArc { center: position(10, 0.1), radius: 5e6, start: 0, sweep: each(360e6, 200e6) }
  prompter.hover([:arc(curve)])
  expect prompter.landing() == (Point { x: 5_001_000, y: 0 }, :edge)
}

test "a clicked length reaches a wall that's out of square" {
  var prompter = locked(0, any_length)
  prompter.hover([out_of_square])
  expect prompter.clicked() == :length(5 * meter) and prompter.shown().snap?.kind == :edge
}

test "a locked leg meets a square wall by a perpendicular" {
  var prompter = locked(0)
  prompter.hover([straight(5, -1, 5, 3)])
  expect prompter.landing() == (meters(5, 0), :perpendicular)
}

test "a leg that isn't held snaps to any foot" {
  var prompter = locked(0)
  if each(true, false) { prompter.lock_angle(none) } else { prompter.set_text("<") }
  prompter.hover([out_of_square])
  expect prompter.landing() == (Point { x: 4_998_001, y: -99_960 }, :perpendicular)
}

test "a locked leg lines up with an end that's off its ray" {
  var prompter = locked(0)
  prompter.hover([out_of_square], position(5.05, 2.98))
  expect prompter.landing() == (Point { x: 5_060_000, y: 0 }, :endpoint)
}

test "a typed length beats a crossing and a foot" {
  var prompter = locked(0)
  prompter.hover([each(out_of_square, straight(5, -1, 5, 3))])
  prompter.set_text("4,99")
  expect prompter.landing() == (Point { x: 4_990_000, y: 0 }, none)
}
