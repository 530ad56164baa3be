// Turns a click, typed text or a helper's result into the answer to a question.

import unicode
import ./geometry { Length, Point }
import ./helpers { HelperResult }
import ./measurements { Unit, meant_angle, meant_length, read_angle, read_entry, read_length }
import ./picks { Aim, Leg, Pick, handed_pick }
import ./refusals { Refusal }
import ./snaps { is_within }
import ./tools { Answer, Limits, Question }

// A click answers with a length or an angle by measuring it from the anchor.
pub fn pointed_answer(question: Question, aim: Aim) -> Answer fails Refusal {
  claim if succeeds { result.fits(question) }
  claim if question is :point and aim.pointed() succeeds { succeeds }
  claim if succeeds {
    aim.pointed() returns pick and match result {
      :point(given) => given == pick
      :length(length) => pick.leg?.length == length
      :angle(angle) => pick.leg?.angle == angle
      :choice(_) | :text(_) => false
    }
  }

  match question {
    :point => :point(aim.pointed())
    :length(limits) => length_answer(leg_of(aim.pointed()).length, limits)
    :angle => :angle(leg_of(aim.pointed()).angle)
    :choice(_) | :text => fail :answer_needed
  }
}

pub fn typed_answer(question: Question, text: Str, unit: Unit, aim: Aim) -> Answer fails Refusal {
  proved require unicode.trim(text) != ""

  claim if succeeds { result.fits(question) }

  // What's typed is kept, whatever the pointer, the snap and the lock are.
  claim if succeeds and question is :point {
    result is :point(pick) and pick.keeps(read_entry(text, unit), aim.anchor)
  }

  claim if succeeds and question is :length(_) { result == :length(read_length(text, unit)) }
  claim if succeeds and question is :angle { result == :angle(read_angle(text)) }

  // Good text is accepted, and no other is.
  claim match question {
    :point => if read_entry(text, unit) returns entry and aim.typed(entry) returns pick {
      succeeds and result == :point(pick)
    } else {
      fails
    }
    :length(limits) => succeeds
      == (meant_length(text, unit) is some(length) and limits.least <= length <= limits.most)
    :angle => succeeds == (meant_angle(text) is not none)
    :choice(options) => if any option in options {
      unicode.name_key(option) == unicode.name_key(text)
    } {
      succeeds
        and result is :choice(index)
        and unicode.name_key(options[index]) == unicode.name_key(text)
    }
    :text => succeeds and result == :text(text)
  }

  // An option is also chosen by a start that it doesn't share, and by nothing else.
  claim if question is :choice(options) {
    every index, option in options {
      if is_only_start(options, index, text) {
        succeeds and result is :choice(chosen) and chosen == index
      } else if succeeds and result is :choice(chosen) and chosen == index {
        unicode.name_key(option) == unicode.name_key(text)
      }
    }
  }

  match question {
    :point => :point(aim.typed(read_entry(text, unit)))
    :length(limits) => length_answer(read_length(text, unit), limits)
    :angle => :angle(read_angle(text))
    :choice(options) => :choice(find_option(options, text) else fail :no_such_option)
    :text => :text(text)
  }
}

pub fn handed_answer(question: Question, handed: HelperResult, anchor: Point?) -> Answer
    fails Refusal {
  claim if succeeds { result.fits(question) }

  // The result is used exactly, or is measured from the anchor.
  claim if succeeds {
    match (handed, result) {
      (:point(at), :point(pick)) =>
        pick.at == at and pick.source is :helper and pick.is_measured_from(anchor)
      (:point(at), :length(length)) => anchor is some(from) and length == from.distance(at)
      (:point(at), :angle(angle)) => anchor is some(from) and angle == from.angle_to(at)
      (:length(given), :length(length)) => length == given
      (:angle(given), :angle(angle)) => angle == given
      else => false
    }
  }

  // A result that the step can use is only refused as the same point, or for the step's limits.
  claim match (handed, question, anchor) {
    (_, :choice(_) | :text, _) => fails
    (:point(at), _, some(from)) if is_within(at, from, 2) => fails :same_point
    (:point(_), :point, _) | (:point(_), :angle, some(_)) | (:angle(_), :angle, _) => succeeds
    (:point(at), :length(limits), some(from)) =>
      succeeds == (limits.least <= from.distance(at) <= limits.most)
    (:length(length), :length(limits), _) => succeeds == (limits.least <= length <= limits.most)
    else => fails
  }

  match (handed, question) {
    (:point(at), :point) => :point(handed_pick(at, anchor))
    (:point(at), :length(limits)) => length_answer(leg_of(handed_pick(at, anchor)).length, limits)
    (:point(at), :angle) => :angle(leg_of(handed_pick(at, anchor)).angle)
    (:length(length), :length(limits)) => length_answer(length, limits)
    (:angle(angle), :angle) => :angle(angle)
    else => fail :unsuitable
  }
}

// An option can be typed in full, or by a start that no other option has.
fn find_option(options: [Text], text: Str) -> Size? {
  key = unicode.name_key(text)
  keys = options.map(option => unicode.name_key(option))
  if keys.find(key) is some(index) { return index }
  if keys.count(each => each.starts_with(key)) > 1 { return none }
  try keys.find_where(each => each.starts_with(key))
}

// The text starts this option, and no other.
spec fn is_only_start(options: [Text], index: Int, text: Str) -> Bool {
  every i, option in options {
    unicode.name_key(option).starts_with(unicode.name_key(text)) == (i == index)
  }
}

fn leg_of(pick: Pick) -> Leg fails Refusal { pick.leg else fail :no_anchor }

fn length_answer(length: Length, limits: Limits) -> Answer fails Refusal {
  if not limits.least <= length <= limits.most { fail :outside_limits }
  :length(length)
}
