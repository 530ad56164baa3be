// Measures while the angle step is on, as in an editor that leaves it on for drawing walls.

import ./driving {
  clicked, enter, finished, hover, landing, pick_of, picked, points, run, started, straight,
}
import /geometry { Point, degree }
import /helpers { Helper }
import /picks { AngleStep, Leg }
import /prompter { Prompter }
import /samples { after_point, any_length, helper, line, measure, meter, meters, one_question }
import /tools { Answer, Output, Tool, UndoGroup }

// The step is 90°, the anchor is at a corner of a 4 by 3 m room, and the pointer is by default near
// the opposite one. The tool has interrupted one that asks for a point.
fn in_room(tool: Tool, x: F64 = 4.02, y: F64 = 2.97) -> Prompter {
  var prompter = started(one_question(:point))
  prompter.set_angle_step(90 * degree)
  _ = run(edit prompter, tool, ["0;0"])
  hover(edit prompter, x, y, [straight(0, 0, 4, 0), straight(4, 0, 4, 3)], reach: 0.15)
  prompter
}

test "a room's diagonal is measured from corner to corner" {
  prompter = in_room(measure())
  expect landing(prompter) == (meters(4, 3), :endpoint)
  expect picked(prompter).leg == Leg { length: 5 * meter, angle: 36_869_898 }
}

test "a helper finds the middle of that diagonal" {
  var prompter = in_room(helper(:middle))
  expect points(finished(prompter.click()).answers) == [Point { x: 2 * meter, y: 1_500_000 }]
}

test "a tool that makes edits keeps the step" {
  expect landing(in_room(line())) == (meters(4, 0), :endpoint)
}

test "a clicked length or angle only reaches the corner in a tool that makes no edits" {
  (output, length, angle) =
    each((Output.no_edits, 5 * meter, 36_869_898), (Output.one_edit, 4 * meter, 0))

  expect clicked(in_room(Tool { ..after_point(any_length), output })) == :length(length)
  expect clicked(in_room(Tool { ..after_point(:angle), output })) == :angle(angle)
}

// The step's ray crosses the wall under the pointer, and the wall's midpoint is in reach.
fn by_slanted_wall(tool: Tool) -> Prompter {
  var prompter = in_room(tool)
  hover(edit prompter, 4.9, 0, [straight(4, -0.9, 6, 1.1)], reach: 0.15)
  prompter
}

test "a measurement goes to a wall's midpoint, where a line stops at its edge" {
  measuring = by_slanted_wall(measure())
  expect landing(measuring) == (Point { x: 5 * meter, y: 100_000 }, :midpoint)
  expect picked(measuring).leg?.length == 5_001_000
  expect landing(by_slanted_wall(line())) == (Point { x: 4_900_000, y: 0 }, :edge)
}

test "a lock holds a measurement, even before it's entered" {
  var prompter = in_room(measure())
  prompter.set_text("<0")
  if each(true, false) { _ = prompter.enter() }
  expect landing(prompter) == (meters(4, 0), :endpoint)
}

test "a helper's typed length goes toward a corner" {
  var prompter = in_room(helper(:last_point))
  expect points(finished(enter(edit prompter, ["2,5"])).answers)
    == [Point { x: 2 * meter, y: 1_500_000 }]
}

test "it keeps the step toward nothing, an edge or the anchor" {
  (x, y) = each((2.0, 0.5), (4.02, 2.0), (0.1, 0.05))
  var prompter = in_room(helper(:last_point), x, y)
  expect points(finished(enter(edit prompter, ["0,9"])).answers) == [Point { x: 900_000, y: 0 }]
}

// Clicks a little past the end of a wall at each corner, and returns what the tool gives.
fn clicked_corners(tool: Tool, step: AngleStep?, corners: [Point], miss: (i8, i8)) -> List<Answer> {
  var prompter = started(one_question(match tool.helper {
    some(:leg_length) => any_length
    some(:leg_angle(_)) => :angle
    else => :point
  }))

  prompter.set_angle_step(step)
  prompter.start(tool)
  var group: UndoGroup? = none
  for corner in corners {
    (x, y) = (F64(corner.x) / 1e6, F64(corner.y) / 1e6)
    wall = straight(x, y, x + 3, y)
    hover(edit prompter, x - F64(miss.0).abs() / 1e4, y + F64(miss.1) / 1e4, [wall])
    group = prompter.click()
  }

  finished(group).answers
}

test "clicking two corners measures between them, whatever the step and the tool" (
  site: (i32, i32),
  east: i16,
  north: i16,
  miss: (i8, i8),
  step: AngleStep,
  gives: Helper,
) {
  // They're far enough apart that the pointer is nearer to the one that it's meant for.
  if F64(east).hypot(F64(north)) < 40 { return }
  from = Point { x: site.0, y: site.1 }
  to = Point { x: from.x + Int(east) * 1000, y: from.y + Int(north) * 1000 }
  measured = clicked_corners(measure(), step, [from, to], miss)
  expect points(measured) == [from, to]
  expect pick_of(measured[1]).leg is some(leg)
    and (F64(leg.length) - F64(east).hypot(F64(north)) * 1000).abs() < 0.501

  expect clicked_corners(helper(gives), step, [from, to], miss)
    == clicked_corners(helper(gives), none, [from, to], miss)
}

test "a measurement drops a perpendicular that's off the step's rays" {
  var prompter = in_room(measure())
  hover(edit prompter, 2.02, 2.01, [straight(4, 0, -1, 5)])
  expect landing(prompter) == (meters(2, 2), :perpendicular)
}

test "a measurement keeps the step toward the grid" {
  var prompter = in_room(measure(), 2.9, 1.1)
  prompter.set_grid(meter)
  expect landing(prompter) == (meters(3, 0), :grid)
}

test "a foot at the anchor is passed over under the step, as in any other tool" {
  var prompter = in_room(measure())
  prompter.set_snaps([:perpendicular, :edge])
  hover(edit prompter, 0.06, -0.03, [straight(-2.00001, 0.99998, 3.99999, -2.00002)])
  expect landing(prompter) == (Point { x: 59_990, y: 0 }, :edge)
}
