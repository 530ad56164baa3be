// One run of a tool, and how far it has got.

import unicode
import ./answers { handed_answer, pointed_answer, typed_answer }
import ./geometry { Angle, Length, Point }
import ./helpers { Helper, HelperResult }
import ./measurements { Unit, length_text, meant_entry, read_entry }
import ./picks { Aim }
import ./previews { Proposal, View, Waiting, sketch }
import ./refusals { Refusal }
import ./shapes { Shape }
import ./snaps { is_same_place, is_within }
import ./tools { Answer, BadTool, Step, Tool, UndoGroup }

pub type Command {
  pub readonly tool: Tool,
  pub readonly answers: List<Answer> = [],
  // What's in the entry field. It's bytes, so that text in another encoding is refused like any
  // other typing mistake, where a Text would abort the editor.
  pub readonly draft: List<u8> = [],
  // It lasts until this step is answered.
  pub readonly lock: Angle? = none,
}
  claim @tool.steps.size >= @tool.output.fewest_steps()
  // The editor reads each answer as the kind that it asked for, and C++ wouldn't notice another.
  claim @tool.accepts(@answers)
  claim @tool.makes_no_empty_leg(@answers)
  claim @tool.is_sound_if_helper() and @tool.has_legs_if_helper(@answers)

pub fn Command.new(tool: Tool) -> Command fails BadTool {
  tool.check()
  Command { tool }
}

pub spec fn Command.holds(self, tool: Tool, answers: [Answer], draft: [u8], lock: Angle?) -> Bool {
  @tool == tool and @answers == answers and @draft == draft and @lock == lock
}

// Returns the position of the step that's being asked.
pub fn Command.step_index(self) -> Size {
  // The steps are asked in order, and then the last one again.
  claim result
    == if @answers.size < @tool.steps.size { @answers.size } else { @tool.steps.size - 1 }

  @step_for(@answers.size)
}

pub fn Command.step(self) -> read Step {
  claim result
    == if @answers.size < @tool.steps.size {
      @tool.steps[@answers.size]
    } else {
      @tool.steps.last()
    }

  @tool.steps[@step_index()]
}

// Returns the earlier point that the step measures from.
pub fn Command.anchor(self) -> Point? {
  claim (result is none) == every answer in @answers { answer is not :point(_) }
  claim every i, answer in @answers {
    if answer is :point(pick) {
      match @step().anchor {
        :first_point => if every j in 0..i { @answers[j] is not :point(_) } { result == pick.at }
        :last_point => if every j in i + 1..@answers.size { @answers[j] is not :point(_) } {
          result == pick.at
        }
      }
    }
  }

  answer = match @step().anchor {
    :last_point => @answers.last_where(each => each is :point(_))
    :first_point => @answers.first_where(each => each is :point(_))
  }

  if answer is some(:point(pick)) { pick.at } else { none }
}

// Returns the shapes that stand for the answers so far.
pub fn Command.placed(self) -> List<Shape> {
  var shapes = List<Shape>(), first: Point? = none, last: Point? = none
  for position, answer in @answers {
    step = @tool.steps[@step_for(position)]
    anchor = match step.anchor {
      :last_point => last
      :first_point => first
    }

    shapes.append(sketch(answer, step.guide, anchor))
    if answer is :point(pick) {
      first = first else pick.at
      last = pick.at
    }
  }

  shapes
}

// This takes the position of an answer.
fn Command.step_for(self, position: Size) -> Size { min(position, @tool.steps.size - 1) }

// Whether every step has an answer. Enter may finish a command before then, by taking a default, or
// not even then, if a helper's result is refused. Prompter.can_finish allows for both.
pub fn Command.has_every_answer(self) -> Bool {
  claim result == every index in 0..@tool.steps.size { index < @answers.size }

  @answers.size >= @tool.steps.size
}

// Whether there's nothing left to ask.
pub fn Command.is_complete(self) -> Bool { @has_every_answer() and not @tool.repeats_last_step }

pub fn Command.set_draft(edit self, text: [u8]) { @draft = text }

// This goes by the spaces that the readers trim. Str's own is_blank counts zero-width ones too.
fn is_blank(text: Str) -> Bool { unicode.trim(text).is_empty() }

// Returns what has been typed, or none if that's blank.
fn Command.typed_text(self) -> Str? fails Refusal {
  claim succeeds == (@draft.utf8() is not none)
  claim if @draft.is_empty() { succeeds and result is none }
  claim if @draft.utf8() is some(typed) {
    succeeds and (result is none) == (unicode.trim(typed) == "")
  }

  claim if succeeds and result is some(typed) { typed.bytes == @draft }
  claim if succeeds and result is none {
    every byte in @draft { not '!' <= byte <= '~' }
  }

  text = @draft.utf8() else fail :unreadable
  if is_blank(text) { none } else { text }
}

// Returns the lock that a click would follow. A typed one counts even before it's entered.
pub fn Command.lock_in_force(self, unit: Unit) -> Angle? {
  claim result
    == if @draft.utf8() is some(typed) and meant_entry(typed, unit) is some(:heading(angle)) {
      angle
    } else {
      @lock
    }

  claim if @draft.is_empty() { result == @lock }

  text = @draft.utf8() else return @lock
  entry = read_entry(text, unit) catch _ { return @lock }
  if entry is :heading(angle) { angle } else { @lock }
}

// Returns the answer that a click would give. Text that can't be used is refused, and never passed
// over in favor of the pointer.
pub fn Command.clicked_answer(self, unit: Unit, aim: Aim) -> Answer fails Refusal {
  claim if succeeds and aim.anchor == @anchor() { @can_take(result) }
  claim if succeeds and @typed_text() is some(text) {
    result == typed_answer(@step().asks, text, unit, aim)
  }

  claim if @typed_text() returns some(text)
      and typed_answer(@step().asks, text, unit, aim) returns answer
      and not @repeats_corner(answer, aim.reach) {
    succeeds
  }

  claim if @typed_text() returns none {
    if pointed_answer(@step().asks, aim) returns answer and not @repeats_corner(answer, aim.reach) {
      succeeds and result == answer
    } else {
      fails
    }
  }

  text = @typed_text() else return @unless_repeated(pointed_answer(@step().asks, aim), aim.reach)
  @unless_repeated(typed_answer(@step().asks, text, unit, aim), aim.reach)
}

// Whether the answer would end a link of a chain where it starts. The aim only rules out the
// anchor, which may be another point.
fn Command.repeats_corner(self, answer: Answer, reach: Length) -> Bool {
  @tool.output is :edit_per_leg
    and @answers.size >= @tool.steps.size - 1
    and @answers.last() is some(:point(from))
    and answer is :point(to)
    and if to.source is :typed { to.at == from.at } else { is_same_place(to.at, from.at, reach) }
}

fn Command.unless_repeated(self, take answer: Answer, reach: Length) -> Answer fails Refusal {
  if @repeats_corner(answer, reach) { fail :same_point }
  answer
}

pub type Effect = answer(Answer) | lock(Angle?) | finish

pub fn Command.effect_of_enter(self, unit: Unit, aim: Aim) -> Effect fails Refusal {
  claim if succeeds and result is :answer(answer) and aim.anchor == @anchor() { @can_take(answer) }
  claim if succeeds and result is :answer(:point(pick)) and pick.source is :snapped(snap) {
    aim.offers(snap)
  }

  claim if succeeds {
    (result is :finish) == (@typed_text() is none and @has_every_answer())
  }

  claim if succeeds and @typed_text() is some(text) {
    match result {
      :answer(answer) => answer == typed_answer(@step().asks, text, unit, aim)
      :lock(angle) => read_entry(text, unit) == :heading(angle)
      :finish => false
    }
  }

  // What's typed is used, or else the default, unless Enter finishes the command.
  claim if @typed_text() returns typed {
    if typed is none and @has_every_answer() {
      succeeds
    } else if typed is none and unicode.trim(@step().default_text) == "" {
      fails :answer_needed
    } else if @effect_of_text(typed else @step().default_text, unit, aim) returns effect {
      succeeds and result == effect
    } else {
      fails
    }
  }

  if @typed_text() is some(text) { return @effect_of_text(text, unit, aim) }
  if @has_every_answer() { return :finish }
  if is_blank(@step().default_text) { fail :answer_needed }
  @effect_of_text(@step().default_text, unit, aim)
}

// Whether the step has a default, and answering it leaves nothing to ask.
pub fn Command.ends_with_default(self) -> Bool {
  @answers.size + 1 == @tool.steps.size
    and not @tool.repeats_last_step
    and not is_blank(@step().default_text)
}

// Returns the answer that the default gives, or none if it's refused or is just a lock.
pub fn Command.default_answer(self, unit: Unit, aim: Aim) -> Answer? {
  proved require @ends_with_default()

  claim if result is some(answer) and aim.anchor == @anchor() { @can_take(answer) }
  claim result == @meant_default(unit, aim)

  effect = @effect_of_text(@step().default_text, unit, aim) catch _ { return none }
  if effect is :answer(answer) { answer } else { none }
}

pub spec fn Command.meant_default(self, unit: Unit, aim: Aim) -> Answer? {
  if @effect_of_text(@step().default_text, unit, aim) returns :answer(answer) {
    answer
  } else {
    none
  }
}

fn Command.effect_of_text(self, text: Str, unit: Unit, aim: Aim) -> Effect fails Refusal {
  proved require unicode.trim(text) != ""

  claim if @step().asks is :point and meant_entry(text, unit) is some(:heading(angle)) {
    succeeds and result == :lock(angle)
  } else if typed_answer(@step().asks, text, unit, aim) returns answer
      and not @repeats_corner(answer, aim.reach) {
    succeeds and result == :answer(answer)
  } else {
    fails
  }

  if @step().asks is :point and read_entry(text, unit) is :heading(angle) { return :lock(angle) }
  :answer(@unless_repeated(typed_answer(@step().asks, text, unit, aim), aim.reach))
}

// Refuses a helper whose result this step couldn't use.
pub fn Command.check_helper(self, helper: Helper) fails Refusal {
  claim succeeds == @can_use(helper)

  match (helper, @step().asks) {
    (:last_point | :middle, :point) | (:leg_length, :length(_)) | (:leg_angle(_), :angle) => {}
    (_, :choice(_) | :text) | (:leg_length, :angle) | (:leg_angle(_), :length(_)) =>
      fail :unsuitable
    else => if @anchor() is none { fail :no_anchor }
  }
}

// A result needs an anchor, unless it's of the step's own kind.
pub spec fn Command.can_use(self, helper: Helper) -> Bool {
  (gives_point, has_anchor) = (helper is :last_point | :middle, @anchor() is not none)
  match @step().asks {
    :point => gives_point or has_anchor
    :length(_) => helper is :leg_length or (gives_point and has_anchor)
    :angle => helper is :leg_angle(_) or (gives_point and has_anchor)
    :choice(_) | :text => false
  }
}

// Returns the result that this answer would make, or none unless it's for a helper's last step.
fn Command.result_with(self, answer: Answer) -> HelperResult? {
  proved require if @tool.helper is not none {
    answer is :point(pick) and (@answers.is_empty() or pick.leg is not none)
  }

  claim result == @tool.meant_result(@answers + [answer])
  claim never panics

  helper = try @tool.helper
  if @step_index() < @tool.steps.size - 1 { return none }
  (some(:point(first)), :point(last)) =
    (@answers.first(), answer) else panic("a helper asks for two points or more")
  helper.result_of(first.at, last)
}

// Returns the result that this answer hands over, or none unless it finishes a helper.
pub fn Command.final_result(self, answer: Answer) -> HelperResult? {
  proved require @can_take(answer)

  claim result == @meant_final_result(answer)

  if @tool.repeats_last_step { none } else { @result_with(answer) }
}

pub spec fn Command.meant_final_result(self, answer: Answer) -> HelperResult? {
  if @tool.repeats_last_step { none } else { @tool.meant_result(@answers + [answer]) }
}

// Returns the result that finishing now hands over, or none unless it's a helper that has every
// answer.
pub fn Command.result_so_far(self) -> HelperResult? {
  claim result == @tool.meant_result(@answers)

  if @has_every_answer() { @result_with(try @answers.last()) } else { none }
}

// What a helper's result does to the step that's waiting for it.
pub type Handover = answer(Answer) | draft(Text) | lock(Angle)

pub fn Command.handover(self, handed: HelperResult, unit: Unit) -> Handover fails Refusal {
  claim if succeeds and result is :answer(answer) { @can_take(answer) }
  claim match (handed, @step().asks) {
    (:length(length), :point) => succeeds and result == :draft(length_text(length, unit))
    (:angle(angle), :point) => succeeds and result == :lock(angle)
    (:point(at), :point) if @is_at_last_corner(at) => fails :same_point
    else => if handed_answer(@step().asks, handed, @anchor()) returns answer {
      succeeds and result == :answer(answer)
    } else {
      fails
    }
  }

  match (handed, @step().asks) {
    (:length(length), :point) => :draft(length_text(length, unit))
    (:angle(angle), :point) => :lock(angle)
    else => :answer(@unless_repeated(handed_answer(@step().asks, handed, @anchor()), reach: 0))
  }
}

// Whether a link of a chain that ended here would be two micrometers long, or less.
spec fn Command.is_at_last_corner(self, at: Point) -> Bool {
  @tool.output is :edit_per_leg
    and @answers.size + 1 >= @tool.steps.size
    and @answers.last() is some(:point(corner))
    and is_within(at, corner.at, 2)
}

// An angle can only lock a point that has an anchor.
pub spec fn Command.is_ready_for(self, handed: HelperResult) -> Bool {
  if handed is :angle(_) and @step().asks is :point { @anchor() is not none }
}

// The handover can be made, and goes no further.
pub spec fn Command.can_receive(self, handover: Handover) -> Bool {
  match handover {
    :answer(answer) => @can_take(answer) and @final_result(answer) is none
    :draft(_) => true
    :lock(_) => @anchor() is not none
  }
}

// It has the command's prompt, text and lock, and only marks a snap that the aim offers.
pub spec fn Command.is_shown_by(self, view: View, aim: Aim) -> Bool {
  view.step == @step()
    and view.draft == @draft
    and view.lock == @lock
    and (if view.snap is some(snap) { aim.offers(snap) })
    and view.result
      == if view.proposal is :answer(answer) {
        @tool.meant_result(@answers + [answer])
      } else {
        none
      }
}

// The caller says what a click and Enter would do, since a waiting command can refuse either.
pub fn Command.view(
  self,
  take proposal: Proposal,
  can_finish: Bool,
  aim: Aim,
  take waiting: List<Waiting>,
) -> View {
  proved require if proposal is :answer(answer) { @can_take(answer) }
  proved require if proposal is :answer(:point(pick)) and pick.source is :snapped(snap) {
    aim.offers(snap)
  }

  claim @is_shown_by(result, aim)
  claim result.proposal == old proposal and result.can_finish == can_finish

  is_pointed = (@typed_text() is none) catch _ { false }
  View {
    tool: @tool.name,
    step: @step(),
    step_index: @step_index(),
    can_finish,
    draft: @draft,
    lock: @lock,
    result: if proposal is :answer(answer) { @result_with(answer) } else { none },
    snap: match proposal {
      :answer(:point(pick)) => if pick.source is :snapped(snap) { snap } else { none }
      :answer(_) => if is_pointed { aim.clicked_snap() } else { none }
      :refused(_) => none
    },
    placed: @placed(),
    pending: if proposal is :answer(answer) {
      sketch(answer, @step().guide, aim.anchor)
    } else {
      []
    },
    proposal,
    waiting,
  }
}

pub fn Command.set_lock(edit self, angle: Angle?) fails Refusal {
  if angle is not none and @anchor() is none { fail :no_anchor }
  @lock = angle
}

pub spec fn Command.can_take(self, answer: Answer) -> Bool {
  answer.fits(@step().asks)
    and @tool.makes_no_empty_leg(@answers + [answer])
    and @tool.has_legs_if_helper(@answers + [answer])
}

pub fn Command.record(edit self, take answer: Answer) {
  proved require @can_take(answer)

  @answers.push(answer)
  @reset_step()
}

pub fn Command.take_back(edit self) fails Refusal {
  if @answers.is_empty() { fail :at_first_step }
  @answers.truncate(@answers.size - 1)
  @reset_step()
}

fn Command.reset_step(edit self) {
  @draft.clear()
  @lock = none
}

pub fn Command.undo_group(self) -> UndoGroup {
  require @has_every_answer()

  @tool.undo_group(@answers)
}
