import ./picks { Pick }
import ./samples { meter, meters, point_step }
import ./tools { Anchor, Limits, Question }

const center = Answer.point(Pick { at: meters(0, 0), source: :typed, leg: none })
const any_length = Question.length(Limits { least: 1, most: meter })

// With this many answers, work that grows with their square is more than a test is allowed.
const many = 200_000

fn repeated(step: Step, answer: Answer) -> Command {
  var command = Command.new(Tool {
    name: "Série",
    steps: [point_step("Centre"), step],
    repeats_last_step: true,
  })

  command.record(center)
  for _ in 0..many { command.record(answer) }
  command
}

test "a long run of radii is previewed promptly" {
  radius = Step { prompt: "Rayon", asks: any_length, guide: :circle }
  expect repeated(radius, :length(meter)).placed().size == 1 + many
}

test "so is a long run of any answer, with either anchor or with none" {
  (asks, answer) = each(
    (Question.point, center),
    (any_length, Answer.length(meter)),
    (Question.angle, Answer.angle(0)),
    (Question.choice(["Oui"]), Answer.choice(0)),
    (Question.text, Answer.text("A")),
  )

  step = Step { prompt: "?", asks, anchor: each(Anchor.all), guide: :no_guide }
  var command = repeated(step, answer)
  if each(true, false) {
    command = Command {
      tool: Tool { ..command.tool, steps: [step] },
      answers: command.answers[1..],
    }
  }

  expect command.placed().size == command.answers.count(given => given is :point(_))
}
