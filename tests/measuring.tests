// Measures while the angle step is on, as in an editor that leaves it on for drawing walls.

import ./driving {
  clicked, enter, finished, hover, landing, pick_of, points, run, started, straight,
}
import /geometry { Point, degree }
import /picks { Leg }
import /prompter { Prompter }
import /samples { helper, line, measure, meter, meters, one_question }
import /tools { Tool }

// The step is 90°, the anchor is at a corner of a 4 by 3 m room, and the pointer is by default near
// the opposite one. The tool has interrupted one that asks for a point.
fn in_room(tool: Tool, x: F64 = 4.02, y: F64 = 2.97) -> Prompter {
  var prompter = started(one_question(:point))
  prompter.set_angle_step(90 * degree)
  _ = run(edit prompter, tool, ["0;0"])
  hover(edit prompter, x, y, [straight(0, 0, 4, 0), straight(4, 0, 4, 3)], reach: 0.15)
  prompter
}

test "a room's diagonal is measured from corner to corner" {
  prompter = in_room(measure())
  expect landing(prompter) == (meters(4, 3), :endpoint)
  expect pick_of(clicked(prompter)).leg == Leg { length: 5 * meter, angle: 36_869_898 }
}

test "a helper finds the middle of that diagonal" {
  expect pick_of(clicked(in_room(helper(:middle)))).at == Point { x: 2 * meter, y: 1_500_000 }
}

test "a tool that makes edits keeps the step" {
  expect landing(in_room(line())) == (meters(4, 0), :endpoint)
}

test "a lock holds a measurement, even before it's entered" {
  var prompter = in_room(measure())
  prompter.set_text("<0")
  if each(true, false) { _ = prompter.enter() }
  expect landing(prompter) == (meters(4, 0), :endpoint)
}

test "a helper's typed length goes toward a corner" {
  var prompter = in_room(helper(:last_point))
  expect points(finished(enter(edit prompter, ["2,5"])).answers)
    == [Point { x: 2 * meter, y: 1_500_000 }]
}

test "it keeps the step toward nothing, an edge or the anchor" {
  (x, y) = each((2.0, 0.5), (4.02, 2.0), (0.1, 0.05))
  var prompter = in_room(helper(:last_point), x, y)
  expect points(finished(enter(edit prompter, ["0,9"])).answers) == [Point { x: 900_000, y: 0 }]
}
