// Enter with nothing typed: how it takes a default, and whether the view says that it would finish,
// which is what turns on an editor's Finish button.

import ./driving { enter, finished, hover, points, run, shown, started }
import /geometry { degree }
import /helpers { Helper }
import /proved { view_foretells_enter }
import /samples { helper, meter, meters, one_question, point_step }
import /tools { Limits, Question, Step, Tool }

fn with_default(asks: Question, default_text: Str) -> Tool {
  Tool { name: "Question", steps: [Step { prompt: "?", asks, default_text }] }
}

fn one_length(default_text: Str) -> Tool {
  with_default(:length(Limits { least: 1, most: meter }), default_text)
}

test "a default of just spaces doesn't name a room" {
  var prompter = started(with_default(:text, "  "))
  expect prompter.enter() fails :answer_needed
  expect prompter.depth() == 1
}

test "a blank default is no default, for any step" (asks: Question, repeats_last_step: Bool) {
  blank = each("", " ", "\t\r\n", "\u{a0}", "\u{202f} \u{3000}")
  var prompter = started(Tool { ..with_default(asks, blank), repeats_last_step }) catch _ { return }
  expect enter(edit prompter, [each("", " ")]) fails :answer_needed
  expect prompter.depth() == 1 and not shown(prompter).can_finish
}

test "Enter still finishes a repeating step whose default is blank" {
  var prompter = started(Tool { ..with_default(:text, "  "), repeats_last_step: true })
  _ = enter(edit prompter, ["WC"])
  expect finished(prompter.enter()).answers == [:text("WC")]
}

test "a default that isn't blank keeps its spaces" {
  var prompter = started(with_default(:text, " WC "))
  expect finished(prompter.enter()).answers == [:text(" WC ")]
}

test "any other bad default is refused when it's used" {
  var prompter = started(one_length("abc"))
  expect prompter.enter() fails :unreadable
}

test "the view says that a default would finish a command, whatever is typed" {
  var prompter = started(one_length("1/4"), draft: each("", "abc"))
  expect shown(prompter).can_finish
  prompter.set_text("")
  expect finished(prompter.enter()).answers == [:length(250_000)]
}

test "it doesn't if the default would be refused" {
  expect not shown(started(one_length(each("1/3", "2", "")), draft: each("", "1"))).can_finish
}

test "a step that repeats has to take its default first" {
  var prompter = started(Tool { ..one_length("1/4"), repeats_last_step: true })
  expect not shown(prompter).can_finish
  expect prompter.enter() is none and shown(prompter).can_finish
}

test "a lock that a default needs only counts once it's entered" {
  steps = [point_step("De"), Step { ..point_step("À"), default_text: "2" }]
  var prompter = started(Tool { name: "Ligne", steps }, ["0;0"], draft: "<90")
  expect not shown(prompter).can_finish
  expect prompter.enter() is none and shown(prompter).can_finish
  expect points(finished(prompter.enter()).answers) == [meters(0, 0), meters(0, 2)]
}

test "a helper's default finishes it, unless its result would be refused" {
  (default_text, can_finish) = each(("@1;0", true), ("@2;0", false), ("<90", false))
  steps = [point_step("De"), Step { ..point_step("À"), default_text }]
  var prompter = started(one_length(""))
  _ = run(edit prompter, Tool { ..helper(:leg_length), steps }, ["0;0"])
  expect shown(prompter).can_finish == can_finish
}

// Each of these suits some kinds of step, and some need the pointer, an anchor or a lock.
const texts: List<Text> = [
  "", " ", "abc", "1/4", "1/3", "2", "0;0", "1;1", "@1;0", "<0", "<", "oui",
]

type Choice = Int where 0 <= it < 12

test "the view says that I can finish exactly when Enter with nothing typed would" (
  default: Choice,
  typed: Choice,
  gives: Helper?,
  repeats_last_step: Bool,
  is_locked: Bool,
  pointer: (Bool, Bool)?,
) {
  short = Question.length(Limits { least: 1, most: meter })
  asks = if gives is none {
    each(Question.point, short, :angle, :choice(["Oui"]), :text)
  } else {
    Question.point
  }

  steps = [point_step("De"), Step { prompt: "?", asks, default_text: texts[default] }]
  tool = Tool { name: "Essai", steps, repeats_last_step, output: :no_edits, helper: gives }

  var prompter = started(one_question(match gives {
    some(:leg_length) => short
    some(:leg_angle(_)) => :angle
    else => :point
  }))

  _ = run(edit prompter, tool, ["0;0"])
  if is_locked { prompter.lock_angle(90 * degree) }
  if pointer is some((east, north)) {
    hover(edit prompter, if east { 1 } else { 0 }, if north { 1 } else { 0 })
  }

  // A step that repeats is finished by the second press.
  for _ in 0..2 {
    depth = prompter.depth()
    if depth < 2 { return }
    prompter.set_text(texts[typed])
    said = shown(prompter).can_finish
    prompter.set_text("")
    expect view_foretells_enter(edit prompter) and said == (prompter.depth() < depth)
  }
}
