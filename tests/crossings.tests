// Ends a held leg where its ray crosses the wall that it's aimed at.

import ./driving { clicked, curved, hover, landing, shown, started }
import /geometry { Point, degree }
import /pointers { Nearby }
import /prompter { Prompter }
import /samples { meter, meters, point_step }
import /tools { Limits, Question, Step, Tool }

const any_length = Question.length(Limits { least: 1, most: Int.max_value() })

type Hold = lock | step

// The leg is held to the east of the origin, and the reach is 15 cm.
fn aimed(x: F64, y: F64, nearby: [Nearby], asks: Question = :point) -> Prompter {
  tool = Tool { name: "Ligne", steps: [point_step("De"), Step { prompt: "À", asks }] }
  var prompter = started(tool, ["0;0"])
  match each(Hold.all) {
    :lock => prompter.lock_angle(0)
    :step => prompter.set_angle_step(90 * degree)
  }

  hover(edit prompter, x, y, nearby, reach: 0.15)
  prompter
}

test "a held wall reaches the far side of a round wall" {
  (x, y) = each((7.95, -0.08), (8.05, 0.08))
  expect landing(aimed(x, y, [curved(6, 1.5, 2.5)])) == (meters(8, 0), :edge)
}

test "so does a clicked length" {
  prompter = aimed(7.95, -0.08, [curved(6, 1.5, 2.5)], any_length)
  expect clicked(prompter) == :length(8 * meter) and shown(prompter).snap?.kind == :edge
}

test "a crossing in reach of the pointer counts, though the snap is further from it" {
  // The pointer is inside a tight bend, near its end, and 14.5 cm from where the ray crosses it.
  var prompter = aimed(5.065, 0, [curved(5, -0.06, 0.1, 40, 110)])
  prompter.set_snaps([:edge])
  expect landing(prompter) == (Point { x: 4_920_000, y: 0 }, :edge)
}
