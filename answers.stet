// Turns a click into the answer to a question.

import ./geometry { Length }
import ./picks { Aim, Leg }
import ./refusals { Refusal }
import ./tools { Answer, Limits, Question }

// A click answers with a length or an angle by measuring it from the anchor.
pub fn pointed_answer(question: Question, aim: Aim) -> Answer fails Refusal {
  match question {
    :point => :point(aim.pointed())
    :length(limits) => length_answer(pointed_leg(aim).length, limits)
    :angle => :angle(pointed_leg(aim).angle)
    :choice(_) | :text => fail :answer_needed
  }
}

fn pointed_leg(aim: Aim) -> Leg fails Refusal { aim.pointed().leg else fail :no_anchor }

fn length_answer(length: Length, limits: Limits) -> Answer fails Refusal {
  if not limits.least <= length <= limits.most { fail :outside_limits }
  :length(length)
}
