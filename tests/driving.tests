// Drives a Prompter as an editor does, for every file of tests that needs one. A bare number is in
// meters or degrees, while a Position or a Point is in micrometers, as in the library.

import /geometry { Point }
import /picks { Pick }
import /pointers { Nearby, NearbyArc, NearbySegment, NearbyShape, Position }
import /previews { View }
import /prompter { Prompter }
import /samples { one_question }
import /snaps { SnapKind }
import /tools { Answer, Question, Tool, UndoGroup }

// Enters each text in turn. Only the last may finish anything.
pub fn enter(edit prompter: Prompter, texts: [Str]) -> UndoGroup? {
  var group: UndoGroup? = none
  for text in texts {
    expect group is none
    prompter.set_text(text)
    group = prompter.enter()
  }

  group
}

pub fn run(edit prompter: Prompter, tool: Tool, texts: [Str]) -> UndoGroup? {
  prompter.start(tool)
  enter(edit prompter, texts)
}

pub fn started(tool: Tool, texts: [Str] = [], draft: Str = "") -> Prompter {
  var prompter = Prompter.new(:meters)
  prompter.start(tool)
  expect enter(edit prompter, texts) is none
  prompter.set_text(draft)
  prompter
}

pub fn position(x: F64, y: F64) -> Position { Position { x: x * 1e6, y: y * 1e6 } }

pub fn reported(shape: NearbyShape) -> Nearby { Nearby { object: 1, shape } }

pub fn dot(x: F64, y: F64) -> Nearby { reported(:dot(position(x, y))) }

pub fn straight(x1: F64, y1: F64, x2: F64, y2: F64, object: u64 = 1) -> Nearby {
  Nearby { object, shape: :segment(NearbySegment { from: position(x1, y1), to: position(x2, y2) }) }
}

pub fn curved(x: F64, y: F64, radius: F64, start: F64 = 0, sweep: F64 = 360) -> Nearby {
  arc = NearbyArc {
    center: position(x, y),
    radius: radius * 1e6,
    start: start * 1e6,
    sweep: sweep * 1e6,
  }

  Nearby { object: 9, shape: :arc(arc) }
}

pub const usual_reach = 0.1

pub fn move_to(
  edit prompter: Prompter,
  at: Position,
  nearby: [Nearby] = [],
  reach: F64 = usual_reach,
) {
  prompter.move_pointer(at, reach * 1e6, nearby)
}

pub fn hover(
  edit prompter: Prompter,
  x: F64,
  y: F64,
  nearby: [Nearby] = [],
  reach: F64 = usual_reach,
) {
  move_to(edit prompter, position(x, y), nearby, reach)
}

pub fn click_at(edit prompter: Prompter, x: F64, y: F64, reach: F64 = usual_reach) -> UndoGroup? {
  hover(edit prompter, x, y, [], reach)
  prompter.click()
}

pub fn shown(prompter: Prompter) -> View { prompter.view() else panic("no command is running") }

// Returns the point that the view proposes, or fails with the refusal that it proposes.
pub fn proposed(prompter: Prompter) -> Pick {
  match shown(prompter).proposal {
    :answer(answer) => pick_of(answer)
    :refused(reason) => fail reason
  }
}

pub fn finished(group: UndoGroup?) -> UndoGroup { group else panic("the command didn't finish") }

pub fn pick_of(answer: Answer) -> Pick {
  if answer is :point(pick) { pick } else { panic("the answer isn't a point") }
}

pub fn last_answer(group: UndoGroup?) -> Answer {
  finished(group).answers.last() else panic("a tool has a step")
}

pub fn last_pick(group: UndoGroup?) -> Pick { pick_of(last_answer(group)) }

pub fn points(answers: [Answer]) -> List<Point> { answers.map(answer => pick_of(answer).at) }

// Returns the answer with which a click would finish the running command, which can't be a helper.
// It expects the view to propose that answer, and for a point, to mark just the snap that it names.
pub fn clicked(prompter: Prompter) -> Answer {
  var trial = copy prompter
  answer = last_answer(trial.click())
  view = shown(prompter)
  expect view.proposal == :answer(answer)
  if answer is :point(pick) {
    expect view.snap == if pick.source is :snapped(snap) { snap } else { none }
  }

  answer
}

pub fn picked(prompter: Prompter) -> Pick { pick_of(clicked(prompter)) }

// Returns where that click would land, and the kind of its snap.
pub fn landing(prompter: Prompter) -> (Point, SnapKind?) {
  (picked(prompter).at, shown(prompter).snap?.kind)
}

// Returns the landing of a command's first click, which has no anchor.
pub fn first_landing(
  x: F64,
  y: F64,
  nearby: [Nearby],
  kinds: [SnapKind] = SnapKind.all,
  reach: F64 = usual_reach,
) -> (Point, SnapKind?) {
  var prompter = started(one_question(:point))
  prompter.set_snaps(kinds)
  hover(edit prompter, x, y, nearby, reach)
  landing(prompter)
}

pub fn answer_to(asks: Question, text: Str) -> Answer {
  var prompter = started(one_question(asks))
  finished(enter(edit prompter, [text])).answers[0]
}
