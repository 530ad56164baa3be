// Tools and values that several files of tests share.

import ./geometry { Point }
import ./helpers { Helper }
import ./shapes { Segment, Shape }
import ./tools { Limits, Question, Step, Tool }

pub const meter = 1_000_000

pub fn meters(x: Int, y: Int) -> Point { Point { x: x * meter, y: y * meter } }

pub fn segment(x1: Int, y1: Int, x2: Int, y2: Int) -> Shape {
  :segment(Segment { from: meters(x1, y1), to: meters(x2, y2) })
}

pub const any_length = Question.length(Limits { least: 1, most: Int.max_value() })

pub fn point_step(prompt: Str) -> Step { Step { prompt, asks: :point } }

pub fn wall() -> Tool {
  thickness = Step {
    prompt: "Épaisseur",
    asks: :length(Limits { least: 10_000, most: 2 * meter }),
    default_text: "20 cm",
  }

  Tool {
    name: "Mur",
    steps: [thickness, point_step("Départ"), point_step("Point suivant")],
    repeats_last_step: true,
    output: :edit_per_leg,
  }
}

pub fn measure() -> Tool {
  Tool { name: "Mesure", steps: [point_step("De"), point_step("À")], output: :no_edits }
}

pub fn helper(gives: Helper) -> Tool {
  name = match gives {
    :last_point => "Depuis"
    :middle => "Milieu"
    :leg_length => "Longueur"
    :leg_angle(_) => "Équerre"
  }

  Tool { ..measure(), name, helper: gives }
}

pub fn line() -> Tool {
  Tool { name: "Ligne", steps: [point_step("De"), point_step("À")] }
}

// Draws a chain of walls, with no thickness to ask for first.
pub fn chain() -> Tool {
  Tool { ..line(), repeats_last_step: true, output: :edit_per_leg }
}

pub fn one_question(asks: Question) -> Tool {
  Tool { name: "Question", steps: [Step { prompt: "?", asks }] }
}

// Asks for a point, which is then the question's anchor.
pub fn after_point(asks: Question) -> Tool {
  Tool { name: "Question", steps: [point_step("De"), Step { prompt: "?", asks }] }
}
