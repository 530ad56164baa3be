// One run of a tool, and how far it has got.

import unicode
import ./geometry { Angle, Point }
import ./refusals { Refusal }
import ./tools { Answer, BadTool, Step, Tool, UndoGroup }

pub type Command {
  pub readonly tool: Tool,
  pub readonly answers: List<Answer> = [],
  // What's in the entry field. It's bytes, so that text in another encoding is refused like any
  // other typing mistake, where a Text would abort the editor.
  pub readonly draft: List<u8> = [],
  // It lasts until this step is answered.
  pub readonly lock: Angle? = none,
}

pub fn Command.new(tool: Tool) -> Command fails BadTool {
  tool.check()
  Command { tool }
}

// Returns the position of the step that's being asked.
pub fn Command.step_index(self) -> Size { min(@answers.size, @tool.steps.size - 1) }

pub fn Command.step(self) -> read Step { @tool.steps[@step_index()] }

// Returns the earlier point that the step measures from.
pub fn Command.anchor(self) -> Point? {
  answer = match @step().anchor {
    :last_point => @answers.last_where(each => each is :point(_))
    :first_point => @answers.first_where(each => each is :point(_))
  }

  if answer is some(:point(pick)) { pick.at } else { none }
}

// Whether every step has an answer.
pub fn Command.can_finish(self) -> Bool { @answers.size >= @tool.steps.size }

// Whether there's nothing left to ask.
pub fn Command.is_complete(self) -> Bool { @can_finish() and not @tool.repeats_last_step }

pub fn Command.set_draft(edit self, text: [u8]) { @draft = text }

// Returns what has been typed, or none if that's blank.
pub fn Command.typed_text(self) -> Str? fails Refusal {
  text = @draft.utf8() else fail :unreadable
  if unicode.trim(text).is_empty() { none } else { text }
}

pub fn Command.set_lock(edit self, angle: Angle?) fails Refusal {
  if angle is not none and @anchor() is none { fail :no_anchor }
  @lock = angle
}

pub fn Command.record(edit self, take answer: Answer) {
  @answers.push(answer)
  @reset_step()
}

pub fn Command.take_back(edit self) fails Refusal {
  if @answers.is_empty() { fail :at_first_step }
  @answers.truncate(@answers.size - 1)
  @reset_step()
}

fn Command.reset_step(edit self) {
  @draft.clear()
  @lock = none
}

pub fn Command.undo_group(self) -> UndoGroup {
  require @can_finish()

  @tool.undo_group(@answers)
}
