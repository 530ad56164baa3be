// Whether the view says that Enter would finish, which is what turns on an editor's Finish button.

import ./driving { finished, run, shown, started }
import /samples { helper, meter, point_step }
import /tools { Limits, Question, Step, Tool }

fn one_length(default_text: Str) -> Tool {
  asks = Question.length(Limits { least: 1, most: meter })
  Tool { name: "Longueur", steps: [Step { prompt: "?", asks, default_text }] }
}

test "the view says that a default would finish a command, whatever is typed" {
  var prompter = started(one_length("1/4"), draft: each("", "abc"))
  expect shown(prompter).can_finish
  prompter.set_text("")
  expect finished(prompter.enter()).answers == [:length(250_000)]
}

test "it doesn't if the default would be refused" {
  expect not shown(started(one_length(each("1/3", "2", "")), draft: each("", "1"))).can_finish
}

test "a step that repeats has to take its default first" {
  var prompter = started(Tool { ..one_length("1/4"), repeats_last_step: true })
  expect not shown(prompter).can_finish
  expect prompter.enter() is none and shown(prompter).can_finish
}

test "a helper's default finishes it, unless its result would be refused" {
  (default_text, can_finish) = each(("@1;0", true), ("@2;0", false), ("<90", false))
  steps = [point_step("De"), Step { ..point_step("À"), default_text }]
  var prompter = started(one_length(""))
  _ = run(edit prompter, Tool { ..helper(:leg_length), steps }, ["0;0"])
  expect shown(prompter).can_finish == can_finish
}
