import ./picks { Leg, Pick }
import ./samples { line, measure, meter, meters, one_question, point_step, wall }
import ./tools { Limits, Step }

fn started(tool: Tool) -> Prompter {
  var prompter = Prompter.new()
  prompter.start(tool)
  prompter
}

// These take meters.
fn Prompter.hover(edit self, x: F64, y: F64) { @move_pointer(Position { x: x * 1e6, y: y * 1e6 }) }

fn Prompter.click_at(edit self, x: F64, y: F64) -> UndoGroup? {
  @hover(x, y)
  @click()
}

fn finished(group: UndoGroup?) -> UndoGroup { group else panic("the command didn't finish") }

fn points(answers: [Answer]) -> List<Point> {
  answers.filter_map(answer => if answer is :point(pick) { pick.at } else { none })
}

fn polyline() -> Tool {
  Tool { ..line(), repeats_last_step: true, output: :edit_per_leg }
}

test "the last answer finishes a command" {
  var prompter = started(line())
  expect prompter.click_at(1, 1) is none
  group = finished(prompter.click_at(1, 3))
  leg = Leg { length: 2 * meter, angle: 90_000_000 }
  expect group.tool == "Ligne" and group.edits.size == 1
  expect group.edits[0].answers == [
    :point(Pick { at: meters(1, 1), source: :pointer, leg: none }),
    :point(Pick { at: meters(1, 3), source: :pointer, leg }),
  ]

  expect prompter.click() fails :no_command
  expect prompter.enter() fails :no_command
}

test "Enter ends a chain, once it has a link" {
  var prompter = started(polyline())
  _ = prompter.click_at(0, 0)
  expect prompter.enter() fails :answer_needed
  _ = prompter.click_at(4, 0)
  expect prompter.click() fails :same_point
  _ = prompter.click_at(4, 3)
  expect finished(prompter.enter()).edits.map(made => points(made.answers))
    == [[meters(0, 0), meters(4, 0)], [meters(4, 0), meters(4, 3)]]
}

test "an answer can be taken back" {
  var prompter = started(line())
  expect prompter.take_back() fails :at_first_step
  _ = prompter.click_at(9, 9)
  prompter.take_back()
  _ = prompter.click_at(0, 0)
  expect points(finished(prompter.click_at(1, 0)).answers) == [meters(0, 0), meters(1, 0)]
}

test "a click measures a length or an angle from the step's anchor" {
  radius = Step { prompt: "Rayon", asks: :length(Limits { least: 1, most: 5 * meter }) }
  end = Step { prompt: "Fin", asks: :angle, anchor: :first_point }
  var prompter = started(Tool { name: "Essai", steps: line().steps + [radius, end] })
  _ = prompter.click_at(0, 0)
  _ = prompter.click_at(1, 0)
  expect prompter.click_at(7, 0) fails :outside_limits
  _ = prompter.click_at(4, 4)
  expect finished(prompter.click()).answers[2..] == [:length(5 * meter), :angle(45_000_000)]
}

test "some steps can't be clicked" {
  var prompter = started(wall())
  expect prompter.click_at(1, 1) fails :no_anchor
  prompter.start(one_question(:text))
  expect prompter.click() fails :answer_needed
}

test "an interrupted command resumes, however the other one ends" {
  var prompter = started(line())
  _ = prompter.click_at(1, 1)
  prompter.start(measure())
  _ = prompter.click_at(5, 5)
  if each(true, false) {
    prompter.cancel()
  } else {
    expect finished(prompter.click_at(6, 5)).edits.is_empty()
  }

  expect points(finished(prompter.click_at(2, 2)).answers) == [meters(1, 1), meters(2, 2)]
}

test "canceled commands are gone" {
  var prompter = started(polyline())
  for x in [0.0, 1.0, 2.0] { _ = prompter.click_at(x, 0) }
  prompter.start(measure())
  expect prompter.start(Tool { name: "Vide", steps: [] }) fails :no_steps
  expect prompter.depth() == 2
  prompter.cancel_all()
  prompter.cancel()
  expect prompter.enter() fails :no_command
}

test "a click can't land where the pointer used to be" {
  var prompter = started(line())
  prompter.hover(1, 1)
  expect prompter.hover(each(1e10, F64.nan(), -F64.infinity()), 0) fails :out_of_range
  expect prompter.click() fails :no_pointer
  prompter.hover(1, 1)
  prompter.forget_pointer()
  expect prompter.click() fails :no_pointer
}
