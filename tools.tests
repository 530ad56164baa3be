import ./samples { helper, line, measure, one_question, point_step, wall }

test "sound tools pass" {
  each(wall(), measure(), line(), one_question(:choice(["Axe", "Axe décalé"]))).check()
}

test "a step may allow just one length" {
  expect one_question(:length(Limits { least: 2, most: 2 })).check() succeeds
}

test "a tool that can't be answered is refused" {
  expect Tool { name: "Vide", steps: [] }.check() fails :no_steps
  expect one_question(:choice([])).check() fails :no_possible_answer(0)
  expect one_question(:length(Limits { least: 2, most: 1 })).check() fails :no_possible_answer(0)
  expect one_question(:choice(["Été", each("été", " ")])).check() fails :unclear_options(0)
}

test "legs need two points" {
  expect Tool { ..one_question(:point), output: :edit_per_leg }.check() fails :no_legs
  expect Tool { ..wall(), steps: [wall().steps[0], point_step("À")] }.check() fails :no_legs
}

test "a helper asks for two points or more, and makes no edits" (gives: Helper) {
  (sound, point) = (helper(gives), point_step("À"))
  expect sound.check() succeeds
  expect Tool { ..sound, steps: [point, point, point], repeats_last_step: true }.check() succeeds
  bad = each(
    Tool { ..sound, steps: [point] },
    Tool { ..sound, steps: [point], repeats_last_step: true },
    Tool { ..sound, steps: wall().steps },
    Tool { ..sound, steps: wall().steps.reversed() },
    Tool { ..sound, output: :one_edit },
    Tool { ..sound, output: :edit_per_repeat },
    Tool { ..sound, output: :edit_per_leg },
  )

  expect bad.check() fails :bad_helper
}

// The answers are numbered, and this says which of them each edit has.
fn division(output: Output, answer_count: Size) -> List<List<Int>> {
  answers = List.filled_by(answer_count, i => Answer.choice(i))
  group = Tool { ..wall(), output }.undo_group(answers)
  expect group.tool == "Mur" and group.answers == answers
  group.edits.map(made => made.answers.map(answer => answers.find(answer) else panic("it's new")))
}

test "answers are divided into edits" {
  expect division(:no_edits, 5) == []
  expect division(:one_edit, 5) == [[0, 1, 2, 3, 4]]
  expect division(:edit_per_repeat, 5) == [[0, 1, 2], [0, 1, 3], [0, 1, 4]]
  expect division(:edit_per_leg, 5) == [[0, 1, 2], [0, 2, 3], [0, 3, 4]]
}

test "with no repeats there's one edit" {
  expect division(each(:one_edit, :edit_per_repeat, :edit_per_leg), 3) == [[0, 1, 2]]
}
