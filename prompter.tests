import ./geometry { Point }
import ./picks { Leg, Pick }
import ./pointers { NearbyArc }
import ./samples { chain, line, measure, meter, meters, one_question, point_step, segment, wall }
import ./tests/driving {
  answer_to, click_at, curved, dot, enter, finished, hover, last_pick, points, position, reported,
  shown, started, straight,
}
import ./tools { Limits, Step }

test "the last answer finishes a command" {
  var prompter = started(line())
  expect click_at(edit prompter, 1, 1) is none
  group = finished(click_at(edit prompter, 1, 3))
  leg = Leg { length: 2 * meter, angle: 90_000_000 }
  expect group.tool == "Ligne" and group.edits.size == 1
  expect group.edits[0].answers == [
    :point(Pick { at: meters(1, 1), source: :pointer, leg: none }),
    :point(Pick { at: meters(1, 3), source: :pointer, leg }),
  ]

  expect prompter.click() fails :no_command
  expect prompter.enter() fails :no_command
}

test "Enter ends a chain, once it has a link" {
  var prompter = started(chain())
  _ = click_at(edit prompter, 0, 0)
  expect prompter.enter() fails :answer_needed
  _ = click_at(edit prompter, 4, 0)
  expect prompter.click() fails :same_point
  _ = click_at(edit prompter, 4, 3)
  expect finished(prompter.enter()).edits.map(made => points(made.answers))
    == [[meters(0, 0), meters(4, 0)], [meters(4, 0), meters(4, 3)]]
}

test "a chain that's measured from its first point has no empty link" {
  next = Step { prompt: "À", asks: :point, anchor: :first_point }
  var prompter = started(Tool { ..chain(), steps: [point_step("De"), next] })
  for x in [0.0, 3.0] { _ = click_at(edit prompter, x, 0) }
  expect prompter.click() fails :same_point
  expect enter(edit prompter, ["@3;0"]) fails :same_point
  _ = enter(edit prompter, ["@3,000001;0"])
  expect finished(prompter.enter()).edits.size == 2
}

test "an answer can be taken back" {
  var prompter = started(line())
  expect prompter.take_back() fails :at_first_step
  _ = click_at(edit prompter, 9, 9)
  prompter.take_back()
  _ = click_at(edit prompter, 0, 0)
  expect points(finished(click_at(edit prompter, 1, 0)).answers) == [meters(0, 0), meters(1, 0)]
}

test "a click measures a length or an angle from the step's anchor" {
  radius = Step { prompt: "Rayon", asks: :length(Limits { least: 1, most: 5 * meter }) }
  end = Step { prompt: "Fin", asks: :angle, anchor: :first_point }
  var prompter = started(Tool { name: "Essai", steps: line().steps + [radius, end] })
  _ = click_at(edit prompter, 0, 0)
  _ = click_at(edit prompter, 1, 0)
  expect click_at(edit prompter, 7, 0) fails :outside_limits
  _ = click_at(edit prompter, 4, 4)
  expect finished(prompter.click()).answers[2..] == [:length(5 * meter), :angle(45_000_000)]
}

test "some steps can't be clicked" {
  var prompter = started(wall())
  expect click_at(edit prompter, 1, 1) fails :no_anchor
  prompter.start(one_question(:text))
  expect prompter.click() fails :answer_needed
}

test "an interrupted command resumes, however the other one ends" {
  var prompter = started(line())
  _ = click_at(edit prompter, 1, 1)
  prompter.start(measure())
  _ = click_at(edit prompter, 5, 5)
  if each(true, false) {
    prompter.cancel()
  } else {
    expect finished(click_at(edit prompter, 6, 5)).edits.is_empty()
  }

  expect points(finished(click_at(edit prompter, 2, 2)).answers) == [meters(1, 1), meters(2, 2)]
}

test "canceled commands are gone" {
  var prompter = started(chain())
  for x in [0.0, 1.0, 2.0] { _ = click_at(edit prompter, x, 0) }
  prompter.start(measure())
  expect prompter.start(Tool { name: "Vide", steps: [] }) fails :no_steps
  expect prompter.depth() == 2
  prompter.cancel_all()
  prompter.cancel()
  expect prompter.enter() fails :no_command
}

test "a click can't land where the pointer used to be" {
  var prompter = started(line())
  hover(edit prompter, 1, 1)
  expect hover(edit prompter, each(1e10, F64.nan(), -F64.infinity()), 0) fails :out_of_range
  expect prompter.click() fails :no_pointer
  hover(edit prompter, 1, 1)
  prompter.forget_pointer()
  expect prompter.click() fails :no_pointer
}

test "a wall is drawn from the keyboard" {
  var prompter = started(wall())
  expect enter(edit prompter, ["", "1;1", "@4,5;0", "@2,5<90"]) is none
  walls = finished(enter(edit prompter, [" "])).edits
  expect walls.all(made => made.answers[0] == :length(200_000))
  expect points(walls[1].answers[1..])
    == [Point { x: 5_500_000, y: meter }, Point { x: 5_500_000, y: 3_500_000 }]
}

test "a typed distance goes toward the pointer, and is kept exactly" {
  var prompter = started(line())
  _ = click_at(edit prompter, 0, 0)
  hover(edit prompter, 1, 1)
  prompter.set_text("3,5")
  expect last_pick(if each(true, false) { prompter.click() } else { prompter.enter() }) == Pick {
    at: Point { x: 2_474_874, y: 2_474_874 },
    source: :typed,
    leg: Leg { length: 3_500_000, angle: 45_000_000 },
  }
}

test "a decimal is never taken for a first point" {
  var prompter = started(line())
  hover(edit prompter, 1, 1)
  expect enter(edit prompter, [each("3,5", "@3;5", "3<5")]) fails :no_anchor
  expect prompter.click() fails :no_anchor
}

test "text that can't be used stops a click, and can be corrected" {
  var prompter = started(line())
  _ = click_at(edit prompter, 0, 0)
  expect enter(edit prompter, ["2"]) fails :no_direction
  hover(edit prompter, 1, 0)
  expect enter(edit prompter, [each("0", "-2")]) fails :not_positive
  expect enter(edit prompter, ["2000000000"]) fails :out_of_range
  prompter.set_text(['2', 0xa0, 'm'])  // This is Latin-1.
  expect prompter.click() fails :unreadable
  expect last_pick(enter(edit prompter, ["2"])).at == meters(2, 0)
}

test "half-typed text waits for an interrupted command" {
  var prompter = started(line(), ["0;0"])
  prompter.set_text("@4,2;0")
  prompter.start(measure())
  expect click_at(edit prompter, 0, 0) is none
  expect last_pick(enter(edit prompter, ["3;4"])).leg?.length == 5 * meter
  expect last_pick(prompter.enter()).at == Point { x: 4_200_000, y: 0 }
}

test "lengths, angles and text can be typed" {
  expect answer_to(:length(Limits { least: -5, most: 5 }), "-0,005mm") == :length(-5)
  expect answer_to(:length(Limits { least: -5, most: 5 }), "0,006mm") fails :outside_limits
  expect answer_to(:angle, "-450,5") == :angle(-450_500_000)
  expect answer_to(:text, "<Séjour; 24,5 m²") == :text("<Séjour; 24,5 m²")
}

test "an option is typed in full, or by a start of its own" {
  question = tools.Question.choice(["Axe décalé", "Axe", "Extérieur", "Étage"])
  expect answer_to(question, "axe") == :choice(1)
  expect answer_to(question, "AXE D") == :choice(0)
  expect answer_to(question, "é") == :choice(3)
  expect answer_to(question, each("a", "z")) fails :no_such_option
}

test "a click lands on the snap, and names its object" {
  var prompter = started(line(), ["0;0"])
  hover(edit prompter, 4.1, 0.1, [straight(4, 0, 4, 9, object: 7)], reach: 0.25)
  pick = last_pick(prompter.click())
  expect pick.at == meters(4, 0)
  expect pick.source is :snapped(snap) and snap.kind == :endpoint and snap.on?.object == 7
}

test "a typed measurement beats a snap that's a micrometer away" {
  var prompter = started(line(), ["0;0"])
  prompter.set_grid(meter)
  hover(edit prompter, 4.1, 0.1, [straight(4, 0, 4, 9)], reach: 0.25)
  prompter.set_text(each("4,000001", "4,000001;0", "@4,000001;0", "4000,001mm<0"))
  pick = last_pick(if each(true, false) { prompter.click() } else { prompter.enter() })
  expect pick.at == Point { x: 4_000_001, y: 0 } and pick.source == :typed
}

test "a snap to the anchor doesn't stop a typed distance" {
  var prompter = started(line(), ["0;0"])
  hover(edit prompter, 0, 0.1, [straight(0, 0, 9, 0)], reach: 0.25)
  expect prompter.click() fails :same_point
  expect last_pick(enter(edit prompter, ["0,1"])).at == Point { x: 0, y: 100_000 }
}

test "snaps and the grid can be set" {
  var prompter = started(line(), ["0;0"])
  prompter.set_grid(3 * meter)
  expect prompter.set_grid(each(0, -1, Int.max_value())) fails :out_of_range
  prompter.set_snaps([:grid])
  hover(edit prompter, 4.1, 0.1, [straight(4, 0, 4, 9)], reach: 0.25)
  expect last_pick(prompter.click()).at == meters(3, 0)
}

test "the grid can be taken away" {
  var prompter = started(line(), ["0;0"])
  prompter.set_grid(3 * meter)
  prompter.set_grid(none)
  expect last_pick(click_at(edit prompter, 4, 1)).at == meters(4, 1)
}

test "an arc with no radius is snapped to as a dot" {
  var prompter = started(line(), ["0;0"])
  speck = NearbyArc { center: position(4, 0), radius: each(0.0, 0.4), start: 0, sweep: 90e6 }
  hover(edit prompter, 4.1, 0.1, [reported(:arc(speck))], reach: 0.25)
  expect shown(prompter).snap?.kind == :endpoint and last_pick(prompter.click()).at == meters(4, 0)
}

test "a bad reach or shape is refused" {
  var prompter = started(line(), ["0;0"])
  expect prompter.move_pointer(position(1, 1), each(-1.0, F64.nan(), 1e30), []) fails :out_of_range
  expect hover(edit prompter, 1, 1, [straight(0, 0, 1e30, 0)]) fails :out_of_range
}

test "a bad arc is refused" {
  var prompter = started(line(), ["0;0"])
  good = NearbyArc { center: position(4, 0), radius: 1e6, start: 0, sweep: 90e6 }
  number = each(F64.nan(), F64.infinity(), -1e30)
  bad = each(
    NearbyArc { ..good, radius: -1e6 },
    NearbyArc { ..good, radius: number },
    NearbyArc { ..good, start: number },
    NearbyArc { ..good, sweep: number },
  )

  expect hover(edit prompter, 1, 1, [reported(:arc(bad))]) fails :out_of_range
}

test "a typed angle locks the next point, and only that one" {
  var prompter = started(chain())
  expect enter(edit prompter, ["<90"]) fails :no_anchor
  expect enter(edit prompter, ["0;0", "<90"]) is none
  _ = click_at(edit prompter, 5, 2)
  _ = click_at(edit prompter, 5, 3)
  expect points(finished(prompter.enter()).answers) == [meters(0, 0), meters(0, 2), meters(5, 3)]
}

test "a typed length follows the lock, wherever the pointer is" {
  var prompter = started(line(), ["0;0"])
  _ = enter(edit prompter, ["<-30"])
  if each(true, false) {
    hover(edit prompter, -4, 0, [straight(-4, 0, -4, 9)], reach: 0.25)
  }

  pick = last_pick(enter(edit prompter, ["2"]))
  expect pick.at == Point { x: 1_732_051, y: -meter }
  expect pick.leg == Leg { length: 2 * meter, angle: -30_000_000 }
}

test "typed coordinates and angles beat a lock" {
  var prompter = started(line(), ["0;0"])
  prompter.lock_angle(0)
  prompter.set_angle_step(45_000_000)
  hover(edit prompter, 9, 3)
  prompter.set_text(each("0;3", "@0;3", "3<90", "<90"))
  expect last_pick(prompter.click()).at == meters(0, 3)
}

test "a lock survives an interruption, and can be undone" {
  var prompter = started(line(), ["0;0"])
  prompter.lock_angle(0)
  prompter.start(measure())
  _ = click_at(edit prompter, 1, 1)
  expect last_pick(click_at(edit prompter, -2, 2)).at == meters(-2, 2)
  expect prompter.click() fails :not_positive
  _ = enter(edit prompter, ["<"])
  expect last_pick(prompter.click()).at == meters(-2, 2)
}

test "a locked point that rounds to its anchor makes no empty wall" {
  var prompter = started(chain(), ["-1,548656;2,211711", "0;0", "<35"])

  // The first corner is square to the ray, but for its rounding, so it's 0.59 micrometers along it.
  expect click_at(edit prompter, -1.55, 2.21, reach: 0.25) fails :same_point
}

test "a snap that's a hair from the anchor doesn't steer a typed distance" {
  var prompter = started(line(), ["0;0"])
  hover(edit prompter, 0, 0.1, [straight(0.000001, 0.000001, 9, 0)], reach: 0.25)
  expect last_pick(enter(edit prompter, ["0,1"])).at == Point { x: 0, y: 100_000 }
}

test "a tiny leg can be typed, or clicked after zooming in" {
  var prompter = started(chain(), ["0;0", "@0,001mm;0"])
  prompter.move_pointer(Position { x: 30, y: 0 }, 10, [])
  _ = prompter.click()
  expect points(finished(prompter.enter()).answers).map(point => point.x) == [0, 1, 30]
}

test "an angle step holds a leg square" {
  var prompter = started(line(), ["0;0"])
  prompter.set_angle_step(90_000_000)
  expect prompter.set_angle_step(each(0, 360_000_001)) fails :out_of_range
  hover(edit prompter, 1, -3)
  expect last_pick(enter(edit prompter, ["2"])).at == meters(0, -2)
}

test "a locked ray stops at a curved wall that was reported clockwise" {
  var prompter = started(line(), ["0;0"])
  curve = NearbyArc { center: position(9, -3), radius: 5e6, start: -190e6, sweep: -60e6 }
  prompter.set_snaps([:edge])
  prompter.lock_angle(0)
  hover(edit prompter, 5.1, 0.1, [reported(:arc(curve))], reach: 0.25)
  expect last_pick(prompter.click()).at == meters(5, 0)
}

test "a locked leg can leave the wall that it starts on, or one that's just behind it" {
  var prompter = started(line(), ["0;0"])
  behind = each(0.0, 0.01)
  prompter.lock_angle(0)
  hover(edit prompter, 0.3, 0, [straight(-1 - behind, -1, 4 - behind, 4)], reach: 0.25)
  expect last_pick(prompter.click()).at
    == Point { x: if behind == 0 { 150_000 } else { 145_000 }, y: 0 }
}

test "the view has the prompt and the preview" {
  expect Prompter.new(:meters).view() is none
  var prompter = started(wall())
  expect shown(prompter).step.prompt == "Épaisseur"
  expect enter(edit prompter, ["", "0;0", "4;0"]) is none
  hover(edit prompter, 4.1, 3.1, [straight(4, 3, 9, 3)], reach: 0.25)
  view = shown(prompter)
  expect view.tool == "Mur" and view.step.prompt == "Point suivant" and view.step_index == 2
  expect view.can_finish and view.snap?.kind == :endpoint
  expect view.placed == [:dot(meters(0, 0)), :dot(meters(4, 0)), segment(0, 0, 4, 0)]
  expect view.pending == [:dot(meters(4, 3)), segment(4, 0, 4, 3)]

  prompter.set_text("2")
  expect shown(prompter).pending == [:dot(meters(4, 2)), segment(4, 0, 4, 2)]
  expect shown(prompter).snap is none

  prompter.set_text("2;")
  expect shown(prompter).proposal == :refused(:unreadable) and shown(prompter).pending.is_empty()
}

test "what's placed is drawn from each step's own anchor" {
  spoke = Step { prompt: "Rayon", asks: :point, anchor: :first_point }
  var prompter =
    started(Tool { name: "Étoile", steps: line().steps + [spoke], repeats_last_step: true })
  expect enter(edit prompter, ["0;0", "4;0", "0;3"]) is none
  expect shown(prompter).placed.last() == segment(0, 0, 0, 3)
}

test "a snap is marked for a clicked length, and not for a typed one" {
  radius = Step { prompt: "Rayon", asks: :length(Limits { least: 1, most: 5 * meter }) }
  var prompter = started(Tool { name: "Cercle", steps: [point_step("Centre"), radius] })
  _ = enter(edit prompter, ["0;0"])
  hover(edit prompter, 4.1, 0.1, [straight(4, 0, 4, 9)], reach: 0.25)
  expect shown(prompter).snap?.at == meters(4, 0)
  prompter.set_text("3")
  expect shown(prompter).snap is none and shown(prompter).proposal == :answer(:length(3 * meter))
}

test "a snap to what's only been placed names no object" {
  var prompter = started(chain(), ["0;0", "6;0"])
  hover(edit prompter, 3.1, 0.1, reach: 0.25)
  expect shown(prompter).snap?.on == snaps.Feature { object: none, shape: segment(0, 0, 6, 0) }
}

test "a point can be snapped to through any number of interruptions" {
  var prompter = started(line(), ["0;0"])
  for _ in 0..each(1..=3) { prompter.start(measure()) }
  hover(edit prompter, 0.1, 0.1, reach: 0.25)
  expect shown(prompter).snap?.at == meters(0, 0)
}

test "a chain can be closed on its own start" {
  var prompter = started(chain(), ["0,123457;0", "3<20", "3<110"])
  _ = click_at(edit prompter, 0.1, 0.1, reach: 0.25)
  corners = points(finished(prompter.enter()).answers)
  expect corners[3] == corners[0]
}

test "a wall that isn't finished is shown, and can be measured" {
  var prompter = started(chain(), ["0;0", "6;0"])
  before = shown(prompter)
  prompter.start(measure())
  expect shown(prompter).waiting == [Waiting { tool: "Ligne", placed: before.placed }]
  _ = click_at(edit prompter, 0.1, 0.1, reach: 0.25)
  expect last_pick(click_at(edit prompter, 3.1, 0.1, reach: 0.25)).leg?.length == 3 * meter
  prompter.forget_pointer()
  expect shown(prompter) == before
}
