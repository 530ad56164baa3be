// Helpers, as an editor uses them.

import ./driving { enter, finished, hover, pick_of, points, run, shown, started }
import /geometry { Point, degree }
import /picks { Leg, Pick }
import /pointers { Nearby, NearbySegment, Position }
import /prompter { Prompter }
import /refusals { Refusal }
import /samples {
  after_point, helper, line, measure, meter, meters, one_question, point_step, wall,
}
import /tools { Limits, Question, Tool }

const from = helper(:last_point)
const middle = helper(:middle)
const length = helper(:leg_length)
const square = helper(:leg_angle(90 * degree))

const a_length = Question.length(Limits { least: 1, most: 9 * meter })

fn locked_wall() -> Prompter { started(wall(), ["", "0;0", "<90"], "7") }

// Starts a sound tool, and returns its refusal.
fn refusal_of(take prompter: Prompter, tool: Tool) -> Refusal? {
  before = copy prompter.commands
  prompter.start(tool) catch Refusal(reason) {
    expect prompter.commands == before
    return reason
  }

  none
}

test "a helper needs a command to serve" {
  expect refusal_of(Prompter.new(:meters), each(from, middle, length, square)) == :no_command
}

test "a helper is refused at a wall's thickness or start, if it can't answer it" {
  expect refusal_of(started(wall()), from) == :no_anchor
  expect refusal_of(started(wall()), square) == :unsuitable
  expect refusal_of(started(wall(), [""]), length) == :no_anchor
}

test "a result has to be suitable, and needs an anchor unless it's of the step's own kind" {
  // The refusals are for a point, a length and an angle, at a step with no anchor.
  rows: List<(Question, List<Refusal?>)> = [
    (:point, [none, :no_anchor, :no_anchor]),
    (a_length, [:no_anchor, none, :unsuitable]),
    (:angle, [:no_anchor, :unsuitable, none]),
    (:choice(["Oui"]), [:unsuitable, :unsuitable, :unsuitable]),
    (:text, [:unsuitable, :unsuitable, :unsuitable]),
  ]

  (asks, refusals) = each(rows)
  (tool, column) = each((from, 0), (middle, 0), (length, 1), (square, 2))
  expected = refusals[column]
  expect refusal_of(started(one_question(asks), draft: "7"), tool) == expected
  expect refusal_of(started(after_point(asks), ["0;0"], "7"), tool)
    == if expected == :no_anchor { none } else { expected }
}

test "a bad helper is a bad tool, whatever is running" {
  var prompter = each(Prompter.new(:meters), started(wall()), started(wall(), [""]))
  before = copy prompter.commands
  bad = each(
    Tool { ..from, steps: [point_step("À")] },
    Tool { ..from, steps: after_point(a_length).steps },
    Tool { ..from, output: :one_edit },
  )

  expect prompter.start(bad) fails :bad_helper
  expect prompter.commands == before
}

test "a helper starts with no anchor, text or lock" {
  var prompter = locked_wall()
  prompter.start(from)
  expect shown(prompter).draft.is_empty() and shown(prompter).lock is none
  expect enter(edit prompter, ["@1;1"]) fails :no_anchor
}

test "a wall starts 90 cm from a corner" {
  var prompter = started(wall(), [""])
  prompter.start(from)
  beam = NearbySegment { from: Position { x: 2e6, y: 1e6 }, to: Position { x: 6e6, y: 4e6 } }
  nearby = [Nearby { object: 7, shape: :segment(beam) }]
  hover(edit prompter, 2.02, 1.01, nearby)
  expect prompter.click() is none
  hover(edit prompter, 6, 4, nearby)
  expect enter(edit prompter, ["0,9"]) is none

  at = Point { x: 2_720_000, y: 1_540_000 }
  expect prompter.commands[0].answers
    == [:length(200_000), :point(Pick { at, source: :helper, leg: none })]
  expect shown(prompter).step.prompt == "Point suivant" and shown(prompter).placed == [:dot(at)]

  // The helper's first point is no longer there to snap to.
  hover(edit prompter, 2.02, 1.01)
  expect shown(prompter).snap is none

  prompter.take_back()
  expect shown(prompter).step.prompt == "Départ"
  expect prompter.commands[0].answers == [:length(200_000)]
}

test "a middle finishes a line, whatever its text, lock, angle step and snaps" {
  var prompter = started(line(), ["0;0", "<90"], "7")
  if each(false, true) {
    prompter.set_angle_step(90 * degree)
    prompter.set_grid(5 * meter)
    hover(edit prompter, 3, 4)
  }

  group = finished(run(edit prompter, middle, ["2;0", "4;8"]))
  expect group.tool == "Ligne" and prompter.depth() == 0
  expect group.edits.map(made => points(made.answers)) == [[meters(0, 0), meters(3, 4)]]
  expect pick_of(group.answers[1]).leg == Leg { length: 5 * meter, angle: 53_130_102 }
}

test "a middle rounds half a micrometer east" {
  (first, last, x) = each(("2;0", "4,000001;8", 3_000_001), ("-2;0", "-4,000001;8", -3_000_000))
  var prompter = started(line(), ["0;0", "<90"], "7")
  expect points(finished(run(edit prompter, middle, [first, last])).answers)
    == [meters(0, 0), Point { x, y: 4 * meter }]
}

test "a measured thickness has to be within the limits" {
  var prompter = started(wall())
  expect run(edit prompter, length, ["0;0", "3;4"]) fails :outside_limits
  expect points(prompter.commands[1].answers) == [meters(0, 0)] and shown(prompter).draft == "3;4"
  expect enter(edit prompter, ["0,15;0,2"]) is none
  expect prompter.depth() == 1 and prompter.commands[0].answers == [:length(250_000)]
}

test "a middle gives a length from a center" {
  var prompter = started(after_point(a_length), ["0;0"])
  expect finished(run(edit prompter, middle, ["2;0", "4;8"])).answers[1] == :length(5 * meter)
}

test "a measured length fills the field, and counts as typed" {
  var prompter = locked_wall()
  expect run(edit prompter, length, ["0;0", "4,19;3"]) is none
  expect shown(prompter).draft == "5,153261 m" and shown(prompter).lock == 90 * degree
  expect prompter.enter() is none
  pick = pick_of(prompter.commands[0].answers[2])
  expect pick.at == Point { x: 0, y: 5_153_261 } and pick.source == :typed
}

test "a wall is locked square to another" {
  var prompter = started(wall(), ["", "0;0", "4;3"], "2,5")
  prompter.lock_angle(each(none, 0))
  expect run(edit prompter, square, ["0;0", "4;3"]) is none
  expect shown(prompter).lock == 126_869_898 and shown(prompter).draft == "2,5"
  expect prompter.enter() is none
  expect pick_of(prompter.commands[0].answers[3]).at == Point { x: 2_500_000, y: 5 * meter }
}

test "a turned angle answers an angle step" {
  var prompter = started(one_question(:angle))
  expect finished(run(edit prompter, square, ["0;0", "1<300"])).answers == [:angle(30 * degree)]
}

test "a lock that's typed and not entered is the field's text" {
  var prompter = started(line(), ["0;0"], "<0")
  hover(edit prompter, 3, 4)
  expect run(edit prompter, square, ["0;0", "1;0"]) is none
  expect shown(prompter).pending.first() == :dot(meters(3, 0))
  expect run(edit prompter, length, ["0;0", "1;0"]) is none
  expect shown(prompter).pending.first() == :dot(meters(0, 1))
}

test "a helper's helper finishes all three commands, or changes none" {
  var prompter = started(line(), ["1;1"])
  expect run(edit prompter, from, ["5;5"]) is none
  expect run(edit prompter, middle, ["0;0"]) is none
  prompter.set_text("2;2")
  before = copy prompter.commands
  expect prompter.enter() fails :same_point
  expect prompter.click() fails :same_point
  expect prompter.commands == before

  group = finished(enter(edit prompter, ["2;4"]))
  expect prompter.depth() == 0
  expect group.tool == "Ligne" and points(group.answers) == [meters(1, 1), meters(1, 2)]
}

test "a canceled helper and an ordinary tool hand over nothing" {
  var prompter = locked_wall()
  expect run(edit prompter, from, ["1;1"]) is none
  prompter.cancel()
  expect prompter.commands == locked_wall().commands
  expect finished(run(edit prompter, measure(), ["1;1", "2;2"])).tool == "Mesure"
  expect prompter.commands == locked_wall().commands
}

test "a result stops at an ordinary tool, even if that interrupted a helper" {
  var prompter = started(line(), ["0;0"])
  expect run(edit prompter, from, ["1;1"]) is none
  before = copy prompter.commands
  expect run(edit prompter, measure(), ["2;2"]) is none
  expect finished(run(edit prompter, middle, ["2;0", "4;8"])).tool == "Mesure"
  expect prompter.commands == before
}

test "a helper that repeats hands over at Enter" {
  var prompter = started(line(), ["1;1"])
  expect run(edit prompter, Tool { ..middle, repeats_last_step: true }, ["0;0", "2;2"]) is none
  before = copy prompter.commands
  expect prompter.enter() fails :same_point
  expect prompter.commands == before
  expect run(edit prompter, from, ["9;9", "6;8"]) is none
  expect points(finished(prompter.enter()).answers) == [meters(1, 1), meters(3, 4)]
}

test "the view gives a helper's result at its last step" {
  var prompter = started(line(), ["0;0", "<90"], "7")
  expect shown(prompter).result is none
  prompter.start(middle)
  hover(edit prompter, 2, 2)
  expect shown(prompter).result is none
  expect enter(edit prompter, ["2;0"]) is none
  expect shown(prompter).result == :point(meters(2, 1))
  prompter.set_text("4;8")
  expect shown(prompter).result == :point(meters(3, 4))
  expect shown(prompter).proposal is :answer(:point(pick)) and pick.at == meters(4, 8)
}

test "the view says that a handover would be refused" {
  var prompter = started(wall())
  expect run(edit prompter, length, ["0;0"]) is none
  prompter.set_text("3;4")
  view = shown(prompter)
  expect view.proposal == :refused(:outside_limits)
  expect view.result is none and view.pending.is_empty()
  prompter.set_text("0,15;0,2")
  expect shown(prompter).result == :length(250_000)
}

test "a repeating helper takes a click whose result would be refused, and then can't finish" {
  var prompter = started(wall())
  expect run(edit prompter, Tool { ..length, repeats_last_step: true }, ["0;0"]) is none
  hover(edit prompter, 3, 4)
  expect shown(prompter).result == :length(5 * meter)
  expect prompter.click() is none
  expect not shown(prompter).can_finish
  expect enter(edit prompter, ["@1;0"]) is none
  expect shown(prompter).can_finish
}
