// Helpers, as an editor uses them.

import /geometry { degree }
import /prompter { Prompter }
import /refusals { Refusal }
import /samples { helper, meter, one_question, point_step, wall }
import /tools { Limits, Question, Step, Tool, UndoGroup }

const from = helper(:last_point)
const middle = helper(:middle)
const length = helper(:leg_length)
const square = helper(:leg_angle(90 * degree))

const a_length = Question.length(Limits { least: 1, most: 9 * meter })

// Enters each text in turn. Only the last may finish anything.
fn enter(edit prompter: Prompter, texts: [Str]) -> UndoGroup? {
  var group: UndoGroup? = none
  for text in texts {
    expect group is none
    prompter.set_text(text)
    group = prompter.enter()
  }

  group
}

fn run(edit prompter: Prompter, tool: Tool, texts: [Str]) -> UndoGroup? {
  prompter.start(tool)
  enter(edit prompter, texts)
}

fn started(tool: Tool, texts: [Str] = [], draft: Str = "") -> Prompter {
  var prompter = Prompter.new(:meters)
  expect run(edit prompter, tool, texts) is none
  prompter.set_text(draft)
  prompter
}

fn after_center(asks: Question) -> Tool {
  Tool { name: "Question", steps: [point_step("Centre"), Step { prompt: "?", asks }] }
}

// Starts a sound tool, and returns its refusal.
fn refusal_of(take prompter: Prompter, tool: Tool) -> Refusal? {
  before = copy prompter.commands
  prompter.start(tool) catch Refusal(reason) {
    expect prompter.commands == before
    return reason
  }

  none
}

test "a helper needs a command to serve" {
  expect refusal_of(Prompter.new(:meters), each(from, middle, length, square)) == :no_command
}

test "a helper is refused at a wall's thickness or start, if it can't answer it" {
  expect refusal_of(started(wall()), from) == :no_anchor
  expect refusal_of(started(wall()), square) == :unsuitable
  expect refusal_of(started(wall(), [""]), length) == :no_anchor
}

test "a result has to be suitable, and needs an anchor unless it's of the step's own kind" {
  // The refusals are for a point, a length and an angle, at a step with no anchor.
  rows: List<(Question, List<Refusal?>)> = [
    (:point, [none, :no_anchor, :no_anchor]),
    (a_length, [:no_anchor, none, :unsuitable]),
    (:angle, [:no_anchor, :unsuitable, none]),
    (:choice(["Oui"]), [:unsuitable, :unsuitable, :unsuitable]),
    (:text, [:unsuitable, :unsuitable, :unsuitable]),
  ]

  (asks, refusals) = each(rows)
  (tool, column) = each((from, 0), (middle, 0), (length, 1), (square, 2))
  expected = refusals[column]
  expect refusal_of(started(one_question(asks), draft: "7"), tool) == expected
  expect refusal_of(started(after_center(asks), ["0;0"], "7"), tool)
    == if expected == :no_anchor { none } else { expected }
}

test "a bad helper is a bad tool, whatever is running" {
  var prompter = each(Prompter.new(:meters), started(wall()), started(wall(), [""]))
  before = copy prompter.commands
  bad = each(
    Tool { ..from, steps: [point_step("À")] },
    Tool { ..from, steps: after_center(a_length).steps },
    Tool { ..from, output: :one_edit },
  )

  expect prompter.start(bad) fails :bad_helper
  expect prompter.commands == before
}

test "a helper starts with no anchor, text or lock" {
  var prompter = started(wall(), ["", "0;0", "<90"], "7")
  prompter.start(from)
  expect prompter.view() is some(view) and view.draft.is_empty() and view.lock is none
  expect enter(edit prompter, ["@1;1"]) fails :no_anchor
}
