import ./picks { Leg, Pick }
import ./samples { after_point, meter, meters, point_step }
import ./tools { Anchor, Limits, Question }

const center = Answer.point(Pick { at: meters(0, 0), source: :typed, leg: none })
const up_to_a_meter = Question.length(Limits { least: 1, most: meter })

// With this many answers, work that grows with their square is more than a test is allowed.
const many = 200_000

fn repeated(step: Step, answer: Answer) -> Command {
  var command = Command.new(Tool {
    name: "Série",
    steps: [point_step("Centre"), step],
    repeats_last_step: true,
  })

  command.record(center)
  for _ in 0..many { command.record(answer) }
  command
}

test "a long run of radii is previewed promptly" {
  radius = Step { prompt: "Rayon", asks: up_to_a_meter, guide: :circle }
  expect repeated(radius, :length(meter)).placed().size == 1 + many
}

test "so is a long run of any answer, with either anchor or with none" {
  (asks, answer) = each(
    (Question.point, center),
    (up_to_a_meter, Answer.length(meter)),
    (Question.angle, Answer.angle(0)),
    (Question.choice(["Oui"]), Answer.choice(0)),
    (Question.text, Answer.text("A")),
  )

  step = Step { prompt: "?", asks, anchor: each(Anchor.all), guide: :no_guide }
  var command = repeated(step, answer)
  if each(true, false) {
    command = Command {
      tool: Tool { ..command.tool, steps: [step] },
      answers: command.answers[1..],
    }
  }

  expect command.placed().size == command.answers.count(given => given is :point(_))
}

fn waiting_for(asks: Question) -> Command {
  var command = Command.new(after_point(asks))
  command.record(center)
  command.set_draft("7")
  command.set_lock(0)
  command
}

fn handed_to(asks: Question, handed: HelperResult) -> Handover {
  waiting_for(asks).handover(handed, :centimeters)
}

test "a handed point is measured from the anchor, whatever the text and the lock" {
  (at, leg) = (meters(0, -1), Leg { length: meter, angle: 270_000_000 })
  expect handed_to(:point, :point(at)) == :answer(:point(Pick { at, source: :helper, leg }))
  expect handed_to(up_to_a_meter, :point(at)) == :answer(:length(leg.length))
  expect handed_to(:angle, :point(at)) == :answer(:angle(leg.angle))
}

test "a handed length or angle answers its own kind of step, and prepares a point" {
  expect handed_to(up_to_a_meter, :length(1)) == :answer(:length(1))
  expect handed_to(:angle, :angle(1)) == :answer(:angle(1))
  expect handed_to(:point, :length(1)) == :draft("0,0001 cm")
  expect handed_to(:point, :angle(1)) == :lock(1)
}

test "a length's limits apply to what's handed over" {
  handed: HelperResult = each(:length(meter + 1), :point(Point { x: meter + 1, y: 0 }))
  expect handed_to(up_to_a_meter, handed) fails :outside_limits
}

test "a handed point is the same point within two micrometers of the anchor" {
  (asks, x, y) = (each(Question.point, up_to_a_meter, Question.angle), each(-3..=3), each(-3..=3))
  if x * x + y * y <= 4 {
    expect handed_to(asks, :point(Point { x, y })) fails :same_point
  } else {
    expect handed_to(asks, :point(Point { x, y })) succeeds
  }
}

test "or of a chain's last corner" {
  steps = [point_step("De"), Step { ..point_step("À"), anchor: :first_point }]
  var command =
    Command.new(Tool { name: "Chaîne", steps, repeats_last_step: true, output: :edit_per_leg })
  command.record(center)
  command.record(:point(Pick {
    at: meters(1, 0),
    source: :typed,
    leg: Leg { length: meter, angle: 0 },
  }))

  expect command.handover(:point(Point { x: meter, y: 2 }), :meters) fails :same_point
  expect command.handover(:point(Point { x: meter + 1, y: 2 }), :meters) succeeds
}
