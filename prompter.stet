// Runs the step-by-step dialogue of a drawing editor's tools.

// A panic would abort the editor, so every index and sum has to be proved.
must only panic explicitly

part prompter/specs

import ./commands { Command }
import ./deliveries { Delivery, delivery_to, helpers_can_serve, plan_delivery }
import ./geometry { Angle, Point }
import ./helpers { HelperResult }
import ./measurements { Unit }
import ./picks { Aim, AngleStep }
import ./pointers { Nearby, Position, read_pointer }
import ./previews { Proposal, View, Waiting }
import ./refusals { Refusal }
import ./snaps {
  Feature, Pointer, SnapKind, SnapSettings, Spacing, is_foot_if_perpendicular, is_key_point,
  is_within,
}
import ./tools { Answer, BadTool, Tool, UndoGroup }

// No coordinate is further from 0 than this many micrometers.
export const max_coordinate = geometry.max_coordinate

// The text in a Tool has to be UTF-8, or the call that passes it aborts. This lets a caller test
// first.
export fn is_utf8(text: [u8]) -> Bool { text.utf8() is not none }

// The dialogue of one drawing window.
pub type Prompter {
  pub readonly unit: Unit,
  // The last one is running, and each of the others was interrupted by the one after it.
  pub readonly commands: List<Command> = [],
  pointer: Pointer? = none,
  snapping: SnapSettings = SnapSettings {},
  angle_step: AngleStep? = none,
}
  claim helpers_can_serve(@commands)
  // Only a click or Enter can touch a command that's waiting. Their claims say how.
  claim every pub method except [click, enter, cancel_all] {
    every i in 0..(old @commands).size - 1 {
      i < @commands.size and identical(@commands[i], (old @commands)[i])
    }
  }
  // The pointer and the settings are no part of a command.
  claim every pub method except [
    start,
    set_text,
    lock_angle,
    click,
    enter,
    take_back,
    cancel,
    cancel_all,
  ] { identical(@commands, old @commands) }
  // A refusal changes nothing.
  claim every pub method except [move_pointer] {
    if fails { identical(self, old self) }
  }
  // A setting or a report lasts until the editor replaces it.
  claim every pub method { @unit == old @unit }
  claim every pub method except [set_snaps] { @snapping.kinds == old @snapping.kinds }
  claim every pub method except [set_grid] { @snapping.grid == old @snapping.grid }
  claim every pub method except [set_angle_step] { @angle_step == old @angle_step }
  claim every pub method except [move_pointer, forget_pointer] { @pointer == old @pointer }

// `unit` is for lengths that are typed without one.
export fn Prompter.new(unit: Unit) -> Prompter { Prompter { unit } }

// Turns on these kinds of snap, and turns off the rest. They're all on at first.
export fn Prompter.set_snaps(edit self, kinds: [SnapKind]) {
  claim @snapping.kinds == kinds

  @snapping.kinds = kinds
}

// Sets the spacing, in micrometers, of a square grid through the origin. There's none at first.
export fn Prompter.set_grid(edit self, spacing: Int?) fails Refusal {
  claim fails == (spacing is some(length) and not 0 < length <= geometry.max_length)
  claim if succeeds { @snapping.grid == spacing }

  @snapping.grid = spacing.map(length => Spacing.of(length) else fail Refusal.out_of_range)
}

// Holds each leg to a multiple of an angle, in millionths of a degree, as an editor does while
// Shift is down. There's none at first. In a tool that makes no edits, it gives way to a key point,
// which is any snap but an edge or the grid.
export fn Prompter.set_angle_step(edit self, step: Angle?) fails Refusal {
  claim fails == (step is some(angle) and not 0 < angle <= geometry.full_turn)
  claim if succeeds { @angle_step == step }

  @angle_step = step.map(angle => AngleStep.of(angle) else fail Refusal.out_of_range)
}

// Starts a command. If one is running, it waits until this one is finished or canceled. A
// helper is refused unless the running command's step can use its result.
export fn Prompter.start(edit self, tool: Tool) fails BadTool | Refusal {
  claim @commands.size == (old @commands).size + if succeeds { 1 } else { 0 }
  claim identical(@commands[..(old @commands).size], old @commands)
  claim succeeds
    == (tool.check() succeeds
      and if tool.helper is some(helper) {
        (old @commands).last() is some(served) and served.can_use(helper)
      })

  claim if succeeds {
    @commands.last() is some(running) and running.holds(tool, [], [], none)
  }

  command = Command.new(tool)
  if tool.helper is some(helper) {
    served = @commands.last() else fail Refusal.no_command
    served.check_helper(helper)
  }

  @commands.push(command)
}

// Says where the pointer is, how far from it a snap may be, in micrometers, and which shapes are
// about that close, or have a center that is. If the report is refused, there's no pointer until
// the next one, so that a click can't land where it used to be.
export fn Prompter.move_pointer(edit self, at: Position, reach: F64, nearby: [Nearby])
    fails Refusal {
  claim if read_pointer(at, reach, nearby) returns pointer {
    succeeds and @pointer == pointer
  } else {
    fails and @pointer is none
  }

  @pointer = none
  @pointer = read_pointer(at, reach, nearby)
}

// Says that the pointer has left the drawing.
export fn Prompter.forget_pointer(edit self) { @pointer = none }

// Says what's in the entry field now, in UTF-8. Nothing is answered until a click or Enter.
export fn Prompter.set_text(edit self, text: [u8]) fails Refusal {
  claim if (old @commands).last() is some(was) {
    succeeds and @still_runs(old @commands, was.answers, text, was.lock)
  } else {
    fails
  }

  edit command = @commands.last() else fail :no_command
  command.set_draft(text)
}

// Locks the way from the anchor, in millionths of a degree, until the step is answered. None
// unlocks it.
export fn Prompter.lock_angle(edit self, angle: Angle?) fails Refusal {
  claim if (old @commands).last() is some(was) and (angle is none or was.anchor() is not none) {
    succeeds and @still_runs(old @commands, was.answers, was.draft, angle)
  } else {
    fails
  }

  edit command = @commands.last() else fail :no_command
  command.set_lock(angle)
}

// Answers the step with what's typed, or if nothing is, with the pointer. Returns the command's
// undo group if that finishes it. A helper hands over its result instead, and a group is returned
// only if that finishes the command that it's part of.
export fn Prompter.click(edit self) -> UndoGroup? fails Refusal {
  claim @spares_waiting(old @commands)
  claim if succeeds {
    (old @commands).last() is some(running)
      and running.clicked_answer(@unit, (old self).aim(running)) returns answer
      and is_square_if_said(answer, running.anchor())
      and @has_accepted(old self, answer, result)
  }

  claim if (old @commands).last() is some(running)
      and running.clicked_answer(@unit, (old self).aim(running)) returns answer {
    fails == (old self).would_refuse(running.meant_final_result(answer))
  }

  command = @commands.last() else fail :no_command
  @accept(command.clicked_answer(@unit, @aim(command)))
}

// Answers the step with what's typed, or locks the angle if that's all there is. With nothing
// typed, it ends a step that repeats, or else takes the step's default. Returns the command's undo
// group if that finishes it. A helper finishes as it does by a click.
export fn Prompter.enter(edit self) -> UndoGroup? fails Refusal {
  claim @spares_waiting(old @commands)
  claim if succeeds {
    (old @commands).last() is some(running)
      and match running.effect_of_enter(@unit, (old self).aim(running)) {
        :answer(answer) =>
          is_square_if_said(answer, running.anchor()) and @has_accepted(old self, answer, result)
        :finish => if running.tool.meant_result(running.answers) is some(handed) {
          @has_handed_over(old self, handed, result)
        } else {
          @has_finished(old @commands, running.answers, result)
        }
        :lock(angle) => result is none and @still_runs(old @commands, running.answers, [], angle)
      }
  }

  // With nothing typed, it finishes the command exactly when the view says that it would.
  claim if (old @commands).last() is some(running) and running.draft.is_empty() {
    (@commands.size < (old @commands).size) == (old self).would_finish(running)
  }

  // All that can still be refused is a handover, or a lock with no anchor.
  claim if (old @commands).last() is some(running)
      and running.effect_of_enter(@unit, (old self).aim(running)) returns effect {
    fails == match effect {
      :answer(answer) => (old self).would_refuse(running.meant_final_result(answer))
      :finish => (old self).would_refuse(running.tool.meant_result(running.answers))
      :lock(angle) => angle is not none and running.anchor() is none
    }
  }

  command = @commands.last() else fail :no_command
  match command.effect_of_enter(@unit, @aim(command)) {
    :answer(answer) => @accept(answer)
    :finish => if command.result_so_far() is some(handed) { @hand_over(handed) } else { @finish() }
    :lock(angle) => {
      @lock_angle(angle)
      @set_text([])
      none
    }
  }
}

// Takes back the running command's last answer, and asks that step again.
export fn Prompter.take_back(edit self) fails Refusal {
  claim if (old @commands).last() is some(was) and not was.answers.is_empty() {
    succeeds and @still_runs(old @commands, was.answers[..was.answers.size - 1], [], none)
  } else {
    fails
  }

  edit command = @commands.last() else fail :no_command
  command.take_back()
}

// Drops the running command, if there is one, and resumes the one that it interrupted.
export fn Prompter.cancel(edit self) {
  claim identical(@commands, (old @commands)[..max((old @commands).size - 1, 0)])

  _ = @commands.pop()
}

// Drops the running command and all those that are waiting.
export fn Prompter.cancel_all(edit self) {
  claim @commands.is_empty()

  @commands.clear()
}

// Returns how many commands are open, counting the one that's running.
export fn Prompter.depth(self) -> Size { @commands.size }

// Returns the prompt and the preview, or none if no command is running.
export fn Prompter.view(self) -> View? {
  claim if @commands.last() is some(running) {
    result is some(view)
      and running.is_shown_by(view, @aim(running))
      and @is_foretold_by(view, running)
  } else {
    result is none
  }

  command = try @commands.last()
  interrupted = @commands[..@commands.size - 1]
  waiting = interrupted.map(each => Waiting { tool: each.tool.name, placed: each.placed() })
  aim = @aim(command)
  command.view(@proposal(command, aim), @can_finish(command, aim), aim, waiting)
}

fn Prompter.aim(self, command: Command) -> Aim { @aim_under(command, command.lock_in_force(@unit)) }

fn Prompter.aim_under(self, command: Command, lock: Angle?) -> Aim {
  claim result.anchor == command.anchor() and result.lock == lock
  claim result.pointer == @pointer?.at

  // The step only gives way in a tool that makes no edits, and only to a key point.
  claim result.angle_step == @angle_step
    or (result.angle_step is none
      and command.tool.output is :no_edits
      and result.lock is none
      and is_key_point(result.snap))

  claim if @pointer is some(pointer) { result.reach == pointer.reach } else { result.snap is none }
  claim if result.snap is some(snap) and @pointer is some(pointer) {
    @snapping.kinds.has(snap.kind)
      and if snap.kind is not :grid {
        is_within(snap.at, pointer.at, pointer.reach)
          and snap.on is some(feature)
          and (feature.object is none or pointer.nearby.has(feature))
      }
  }

  claim every feature in result.edges {
    @snapping.kinds.has(:edge)
      and @pointer is some(pointer)
      and (feature.object is none or pointer.nearby.has(feature))
      and result.snap is some(snap)
      and feature.shape.contains(snap.at)
  }

  // A corner in reach never gives way to an edge, the grid or the bare pointer.
  claim if @pointer is some(pointer)
      and @snapping.kinds.has(:endpoint)
      and pointer.reaches_an_end() {
    is_key_point(result.snap)
  }

  claim is_foot_if_perpendicular(result.snap, command.anchor())
  claim if result.snap is some(snap) and snap.kind is :perpendicular { result.allows(snap.at) }

  aim = Aim { anchor: command.anchor(), lock, angle_step: @angle_step }
  pointer = @pointer else return aim

  // The editor can't report what isn't in its model yet, such as the start of this chain of walls.
  placed = @commands.flat_map(each => each.placed()).map(shape => Feature { object: none, shape })
  report = Pointer { ..pointer, nearby: pointer.nearby + placed }
  if command.tool.output is :no_edits {
    aim.measuring(report, @snapping)
  } else {
    aim.snapped(report, @snapping)
  }
}

fn Prompter.proposal(self, command: Command, aim: Aim) -> Proposal {
  proved require @commands.last() == command, aim.anchor == command.anchor()

  answer = command.clicked_answer(@unit, aim) catch reason { return :refused(reason) }
  reason = @refusal_of(command.final_result(answer)) else return :answer(answer)
  :refused(reason)
}

// Whether Enter with nothing typed would finish the command.
fn Prompter.can_finish(self, command: Command, aim: Aim) -> Bool {
  proved require @commands.last() == command, aim.anchor == command.anchor()
  proved require aim == @aim_under(command, aim.lock)

  claim result == @would_finish(command)

  if command.has_every_answer() { return @refusal_of(command.result_so_far()) is none }
  if not command.ends_with_default() { return false }

  // With nothing typed, a lock that's only in the field would be gone.
  cleared = if aim.lock == command.lock { aim } else { @aim_under(command, command.lock) }
  answer = command.default_answer(@unit, cleared) else return false
  @refusal_of(command.final_result(answer)) is none
}

// Returns why a result would be refused, or none if it wouldn't, or there's nothing to hand over.
fn Prompter.refusal_of(self, handed: HelperResult?) -> Refusal? {
  proved require if handed is some(given) { @awaits(given) }

  claim (result is not none) == @would_refuse(handed)

  _ = @delivery(try handed) catch reason { return reason }
  none
}

// Returns where the running helper's result would end up.
fn Prompter.delivery(self, handed: HelperResult) -> Delivery fails Refusal {
  proved require @awaits(handed)

  claim if @meant_delivery(handed) is some(meant) { succeeds and result == meant } else { fails }

  plan_delivery(@commands[..@commands.size - 1], handed, @unit)
}

fn Prompter.accept(edit self, take answer: Answer) -> UndoGroup? fails Refusal {
  require not @commands.is_empty()
  proved require @commands[@commands.size - 1].can_take(answer)

  spec running = (old @commands)[(old @commands).size - 1]

  claim @changed_only_commands(old self) and @spares_waiting(old @commands)
  claim fails == (old self).would_refuse(running.meant_final_result(old answer))
  claim if succeeds {
    @has_accepted(old self, old answer, result)
  } else {
    identical(self, old self)
  }

  handed = @commands[@commands.size - 1].final_result(answer) else return @record(answer)
  @hand_over(handed)
}

fn Prompter.hand_over(edit self, handed: HelperResult) -> UndoGroup? fails Refusal {
  proved require @awaits(handed)

  claim @changed_only_commands(old self) and @spares_waiting(old @commands)
  claim fails == (old self).would_refuse(handed)
  claim if succeeds {
    @has_handed_over(old self, handed, result)
  } else {
    identical(self, old self)
  }

  Delivery { to, handover } = @delivery(handed)
  @commands.truncate(to + 1)
  match handover {
    :answer(answer) => return @record(answer)
    :draft(text) => @set_text(text)
    :lock(angle) => @lock_angle(angle)
  }

  none
}

fn Prompter.record(edit self, take answer: Answer) -> UndoGroup? {
  require not @commands.is_empty()
  proved require @commands[@commands.size - 1].can_receive(:answer(answer))

  claim @changed_only_commands(old self) and @has_recorded(old @commands, old answer, result)
  claim every i in 0..(old @commands).size - 1 { identical(@commands[i], (old @commands)[i]) }

  edit command = @commands[@commands.size - 1]
  command.record(answer)
  if command.is_complete() { @finish() } else { none }
}

// This is the only way that edits leave the library.
fn Prompter.finish(edit self) -> UndoGroup {
  require not @commands.is_empty(), @commands[@commands.size - 1].has_every_answer()

  @commands.remove(@commands.size - 1).undo_group()
}
