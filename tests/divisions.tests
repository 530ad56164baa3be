// Divided measurements, as an editor uses them.

import ./driving { answer_to, enter, finished, hover, pick_of, points, run, shown, started }
import /geometry { Point, degree }
import /measurements { Unit, angle_text, length_text }
import /picks { Leg, Pick }
import /prompter { Prompter }
import /refusals { Refusal }
import /samples { helper, line, meter, meters, one_question, point_step, wall }
import /tools { Answer, Limits, Question, Step, Tool }

const a_length = Question.length(Limits { least: -9 * meter, most: 9 * meter })

// A click and Enter are both refused, as the view foretold, and the text stays in the field.
fn expect_refused(take prompter: Prompter, text: Str, reason: Refusal) {
  hover(edit prompter, 1, 1)
  prompter.set_text(text)
  before = shown(prompter)
  expect before.proposal == :refused(reason) and before.draft == text.bytes

  var refusals = List<Refusal>()
  _ = prompter.click() catch refusal { refusals.push(refusal) }
  _ = prompter.enter() catch refusal { refusals.push(refusal) }
  expect refusals == [reason, reason] and shown(prompter) == before
}

test "the field keeps a division, and the view proposes its quotient" {
  var prompter = started(line(), ["0;0"])
  hover(edit prompter, 9, 0)
  prompter.set_text("7,35/2")
  halfway = Answer.point(Pick {
    at: Point { x: 3_675_000, y: 0 },
    source: :typed,
    leg: Leg { length: 3_675_000, angle: 0 },
  })

  expect shown(prompter).draft == "7,35/2".bytes and shown(prompter).proposal == :answer(halfway)
  expect finished(prompter.click()).answers[1] == halfway
}

test "a step's limits apply to the quotient" {
  (unit, text, thickness) = each(
    (Unit.meters, "45 cm / 3", 150_000),
    (Unit.meters, "3/2", 1_500_000),
    (Unit.meters, "10/1000", 10_000),
    (Unit.millimeters, "25/2", 12_500),
  )

  var prompter = Prompter.new(unit)
  group = run(edit prompter, wall(), [text, "0;0", "1;0", ""])
  expect finished(group).answers[0] == :length(thickness)
  expect_refused(started(wall()), each("5/2", "1/125"), :outside_limits)
}

test "each coordinate has its own divisor" {
  var prompter = started(line())
  group = enter(edit prompter, ["9/2;-3/4", "@7,2/3;90 cm/2"])
  expect points(finished(group).answers)
    == [Point { x: 4_500_000, y: -750_000 }, Point { x: 6_900_000, y: -300_000 }]
}

test "a lock, both halves of a leg and an angle can be divided" {
  var prompter = started(line(), ["0;0", "<90/4"])
  expect shown(prompter).lock == 22_500_000
  pick = pick_of(finished(enter(edit prompter, ["10/2<180°/2"])).answers[1])
  expect pick.at == meters(0, 5) and pick.leg == Leg { length: 5 * meter, angle: 90 * degree }
  expect answer_to(:angle, "-90/4") == :angle(-22_500_000)
}

test "a length that a helper put in the field can be divided" {
  var prompter = started(wall(), ["", "0;0", "<90"])
  expect run(edit prompter, helper(:leg_length), ["0;0", "3;4"]) is none
  expect shown(prompter).draft == "5 m".bytes
  group = enter(edit prompter, ["5 m/4", ""])
  expect pick_of(finished(group).answers[2]).at == Point { x: 0, y: 1_250_000 }
}

test "a bad division is unreadable, and stays in the field" {
  text = each(
    "1/0",
    "1001/1001",
    "1/-2",
    "1/+2",
    "1/2,5",
    "1/2,0",
    "1/2 m",
    "1/",
    "/2",
    "1 1/2",
    "4/2/2",
  )
  expect_refused(started(wall()), text, :unreadable)
}

test "a default can be divided" {
  var prompter = started(Tool {
    name: "Question",
    steps: [Step { prompt: "?", asks: a_length, default_text: "1/4" }],
  })

  expect finished(prompter.enter()).answers == [:length(250_000)]
}

test "a slash means nothing special to a text or a choice" {
  expect answer_to(:text, "1/2") == :text("1/2")
  expect answer_to(:choice(["1/2 brique", "1 brique"]), "1/2") == :choice(0)
}

test "a quotient that would have to be rounded is refused, and stays in the field" {
  expect_refused(started(wall()), each("1/3", "10/3"), :too_precise)
  expect_refused(started(one_question(:angle)), "360/7", :too_precise)
  text = each("10/3", "1;10/3", "@10/3;1", "10/3<0", "1<360/7", "<360/7")
  expect_refused(started(line(), ["0;0", "<90"]), text, :too_precise)
}

// Every place where a measurement can be typed. L stands for a length, and A for an angle.
table Place       | form: Str {
  length          | "L"
  angle           | "A"
  distance        | "L"
  coordinates     | "L;L"
  offset          | "@L;L"
  leg             | "L<A"
  leg_from_anchor | "@L<A"
  lock            | "<A"
}

fn Place.question(self) -> Question {
  match self {
    :length => a_length
    :angle => :angle
    else => :point
  }
}

type Use = click | enter | default

type Outcome = answered(Answer) | locked(Int?) | refused(Refusal)

fn outcome(place: Place, length: Str, angle: Str, unit: Unit, use: Use) -> Outcome {
  text = place.form.replace("L", length).replace("A", angle)
  step = Step {
    prompt: "?",
    asks: place.question(),
    default_text: if use is :default { text } else { "" },
  }

  var prompter = Prompter.new(unit)
  _ = run(edit prompter, Tool { name: "Question", steps: [point_step("Centre"), step] }, ["1;1"])
  hover(edit prompter, 3, 4)
  if use is not :default { prompter.set_text(text) }
  group = (if use is :click { prompter.click() } else { prompter.enter() }) catch reason {
    return :refused(reason)
  }

  if group is some(made) { :answered(made.answers[1]) } else { :locked(shown(prompter).lock) }
}

test "a division does just what typing its quotient would, wherever it's used" (
  length: i32,
  angle: i32,
  drawn: u16,
  written: Unit,
  unit: Unit,
) {
  divisor = Int(drawn) % 1000 + 1
  divided_length = "{length_text(Int(length) * divisor, written)}/{divisor}"
  divided_angle = "{angle_text(Int(angle) * divisor)}/{divisor}"
  for place in Place.all {
    for use in Use.all {
      expect outcome(place, divided_length, divided_angle, unit, use)
        == outcome(place, length_text(length, written), angle_text(angle), unit, use)
    }
  }
}
