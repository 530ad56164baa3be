// The known limits in README.md, which can surprise a user and are meant to stay as they are.

import ./driving { enter, finished, hover, landing, points, run, shown, started, straight }
import /geometry { Point, degree }
import /prompter { Prompter }
import /samples { any_length, chain, helper, line, meter, meters, one_question, point_step }
import /tools { Step, Tool }

// Clicks twice in one place, ends the chain, and returns the ends of each wall.
fn after_double_click(take prompter: Prompter, x: F64, y: F64) -> List<List<Point>> {
  hover(edit prompter, x, y, reach: 0.15)
  for _ in 0..2 { expect prompter.click() is none }
  finished(prompter.enter()).edits.map(made => points(made.answers))
}

test "a double click after a typed length adds a wall back to the pointer" {
  end = Point { x: 4_200_000, y: 0 }
  expect after_double_click(started(chain(), ["0;0"], draft: "4,2"), 3, 0)
    == [[meters(0, 0), end], [end, meters(3, 0)]]
}

test "under a lock or an angle step, it adds one sideways" {
  var prompter = started(chain(), ["0;0"])
  if each(true, false) { prompter.lock_angle(0) } else { prompter.set_angle_step(90 * degree) }
  expect after_double_click(prompter, 3, 1)
    == [[meters(0, 0), meters(3, 0)], [meters(3, 0), meters(3, 1)]]
}

test "on a grid, it adds one back along the new wall" {
  var prompter = started(chain(), ["0;0"])
  prompter.set_grid(meter)
  expect after_double_click(prompter, 2.7, 0.1)
    == [[meters(0, 0), meters(3, 0)], [meters(3, 0), Point { x: 2_700_000, y: 0 }]]
}

test "at a helper's last point, it adds one of the measured length" {
  var prompter = started(chain(), ["0;0"])
  expect run(edit prompter, helper(:leg_length), ["5;2"]) is none
  expect after_double_click(prompter, 5, 0) == [[meters(0, 0), meters(2, 0)]]
}

test "a grid point behind the anchor steers a typed length backward, unless it's locked" {
  var prompter = started(line(), ["0,3;0"])
  prompter.set_grid(meter)
  hover(edit prompter, 0.48, 0, reach: 0.15)
  is_locked = each(false, true)
  if is_locked { expect enter(edit prompter, ["<0"]) is none }
  expect points(finished(enter(edit prompter, ["4"])).answers)[1]
    == Point { x: if is_locked { 4_300_000 } else { -3_700_000 }, y: 0 }
}

test "an edge snap near the anchor steers a typed length several micrometers off that edge" {
  var prompter = started(line(), ["0;0"], draft: "5")
  hover(edit prompter, 0.2, 0.09, [straight(0, 0, 7, 3)], reach: 0.15)

  // The snap is 22 cm along the wall, and was rounded 0.39 micrometers to its side.
  (end, _) = landing(prompter)
  expect (F64(3 * end.x - 7 * end.y) / F64(3).hypot(7)).round() == 9
}

test "segments that run along each other at a slant can have an intersection" {
  var prompter = started(one_question(:point))
  (wall, opening) = (straight(0, 0, 6.92820323, 4), straight(2.59807621, 1.5, 3.46410162, 2))
  hover(edit prompter, 2.8, 1.6, [wall, opening], reach: 0.15)
  expect landing(prompter).1 == :intersection
}

test "a number chooses the option that it starts, and no other" {
  var prompter = started(one_question(:choice(["120", "90"])))
  expect enter(edit prompter, ["20"]) fails :no_such_option
  expect shown(prompter).draft == "20"
  (text, option) = each(("12", 0), ("9", 1))
  expect finished(enter(edit prompter, [text])).answers == [:choice(option)]
}

test "a point or a comma never separates thousands" {
  var prompter = started(one_question(any_length))
  expect finished(enter(edit prompter, [each("1.500", "1,500")])).answers == [:length(1_500_000)]
}

test "a rectangle may have no height or width" {
  steps = [point_step("Coin"), Step { ..point_step("Coin opposé"), guide: :rectangle }]
  var prompter = started(Tool { name: "Dalle", steps }, ["0;0"])
  (text, corner) = each(("4;0", meters(4, 0)), ("0;3", meters(0, 3)))
  expect points(finished(enter(edit prompter, [text])).answers) == [meters(0, 0), corner]
}
