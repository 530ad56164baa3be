// Drives a Prompter as an editor does, for the files of tests that share this.

import /geometry { Point }
import /picks { Pick }
import /pointers { Nearby, Position }
import /previews { View }
import /prompter { Prompter }
import /tools { Answer, Tool, UndoGroup }

// Enters each text in turn. Only the last may finish anything.
pub fn enter(edit prompter: Prompter, texts: [Str]) -> UndoGroup? {
  var group: UndoGroup? = none
  for text in texts {
    expect group is none
    prompter.set_text(text)
    group = prompter.enter()
  }

  group
}

pub fn run(edit prompter: Prompter, tool: Tool, texts: [Str]) -> UndoGroup? {
  prompter.start(tool)
  enter(edit prompter, texts)
}

pub fn started(tool: Tool, texts: [Str] = [], draft: Str = "") -> Prompter {
  var prompter = Prompter.new(:meters)
  expect run(edit prompter, tool, texts) is none
  prompter.set_text(draft)
  prompter
}

// This takes meters.
pub fn hover(edit prompter: Prompter, x: F64, y: F64, nearby: [Nearby] = []) {
  prompter.move_pointer(Position { x: x * 1e6, y: y * 1e6 }, 1e5, nearby)
}

pub fn shown(prompter: Prompter) -> View { prompter.view() else panic("no command is running") }

pub fn finished(group: UndoGroup?) -> UndoGroup { group else panic("the command didn't finish") }

pub fn pick_of(answer: Answer) -> Pick {
  if answer is :point(pick) { pick } else { panic("the answer isn't a point") }
}

pub fn points(answers: [Answer]) -> List<Point> { answers.map(answer => pick_of(answer).at) }
