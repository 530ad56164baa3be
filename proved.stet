// Laws about more than one call. This file is only here for its proofs.

import unicode
import ./geometry { Point }
import ./measurements { Entry, Unit, meant_entry, read_entry }
import ./picks { Aim }
import ./pointers { Nearby, Position }
import ./prompter { Prompter }
import ./refusals { Refusal }
import ./snaps { SnapKind }
import ./tools { Answer, Tool, UndoGroup }

// Every call that changes a Prompter, apart from cancel_all.
pub type Call =
  | set_snaps(List<SnapKind>)
  | set_grid(Int?)
  | set_angle_step(Int?)
  | start(Tool)
  | move_pointer(Position, F64, List<Nearby>)
  | forget_pointer
  | set_text(List<u8>)
  | lock_angle(Int?)
  | click
  | enter
  | take_back
  | cancel

// Whatever happens during an ordinary tool, including helpers and more interruptions, the commands
// that were open are exactly as they were when it ends.
pub fn interrupt(edit prompter: Prompter, tool: Tool, calls: [Call]) {
  require tool.helper is none

  claim identical(prompter.commands[..(old prompter).depth()], (old prompter).commands)

  depth = prompter.depth()
  prompter.start(tool) catch _ { return }
  for call in calls {
    // Until the tool closes, it stops any helper's result from reaching the commands before it.
    invariant prompter.depth() >= depth
    invariant if prompter.depth() > depth { prompter.commands[depth].tool.helper is none }

    if prompter.depth() == depth { return }
    _ = make(edit prompter, call) catch _ {}
  }
}

// Makes calls until the running command closes, starting no tools but helpers. Returns the groups
// that came back, and whether the command was finished. However many helpers there are, finishing
// makes exactly one group, which is the command's own, and canceling makes none.
pub fn use_helpers(edit prompter: Prompter, calls: [Call]) -> (List<UndoGroup>, Bool) {
  require prompter.commands.last() is some(running) and running.tool.helper is none

  spec own = (old prompter).commands[(old prompter).depth() - 1].tool

  claim result.0.size == if result.1 { 1 } else { 0 }
  claim every group in result.0 {
    group.is_made_from(own, group.answers) and own.accepts(group.answers)
  }

  depth = prompter.depth()
  var groups = List<UndoGroup>()
  for call in calls {
    invariant groups.is_empty()
      and prompter.depth() >= depth
      and prompter.commands[depth - 1].tool == own
    invariant every i in depth..prompter.depth() { prompter.commands[i].tool.helper is not none }

    if call is :start(tool) and tool.helper is none { continue }
    group = make(edit prompter, call) catch _ { continue }
    if group is some(made) { groups.push(made) }
    if prompter.depth() < depth { return (groups, call is not :cancel) }
  }

  (groups, false)
}

// The earlier answers are all there, with one more at most.
spec fn follows(answers: [Answer], earlier: [Answer]) -> Bool {
  earlier.is_prefix_of(answers) and answers.size <= earlier.size + 1
}

fn make(edit prompter: Prompter, call: Call) -> UndoGroup? {
  spec before = (old prompter).commands

  // Only taking back changes an earlier answer, in any command.
  claim every i in 0..min(before.size, prompter.depth()) {
    prompter.commands[i].tool == before[i].tool
      and (call is :take_back or follows(prompter.commands[i].answers, before[i].answers))
  }

  // A group comes back exactly when a command that isn't a helper closes, and wasn't canceled.
  claim if succeeds {
    if before.get(prompter.depth()) is some(closed)
        and closed.tool.helper is none
        and call is not :cancel {
      result is some(group)
        and follows(group.answers, closed.answers)
        and group.is_made_from(closed.tool, group.answers)
        and closed.tool.accepts(group.answers)
    } else {
      result is none
    }
  }

  // Any others that close with it are its helpers.
  claim every i in prompter.depth() + 1..before.size { before[i].tool.helper is not none }
  claim every i in before.size..prompter.depth() {
    call is :start(tool) and prompter.commands[i].tool == tool
  }

  claim if fails { prompter.commands == before }

  match call {
    :set_snaps(kinds) => prompter.set_snaps(kinds)
    :set_grid(spacing) => prompter.set_grid(spacing)
    :set_angle_step(step) => prompter.set_angle_step(step)
    :start(tool) => prompter.start(tool)
    :move_pointer(at, reach, nearby) => prompter.move_pointer(at, reach, nearby)
    :forget_pointer => prompter.forget_pointer()
    :set_text(text) => prompter.set_text(text)
    :lock_angle(angle) => prompter.lock_angle(angle)
    :click => return prompter.click()
    :enter => return prompter.enter()
    :take_back => prompter.take_back()
    :cancel => prompter.cancel()
  }

  none
}

// With nothing typed, the view says that Enter would finish the command exactly if it then does.
pub fn view_foretells_enter(edit prompter: Prompter) -> Bool {
  require prompter.commands.last() is some(running) and running.draft.is_empty()

  claim result

  (said, depth) = (prompter.view()?.can_finish, prompter.depth())
  _ = prompter.enter() catch _ {}
  said == (prompter.depth() < depth)
}

// Coordinates that are typed for a point are accepted by a click and by Enter, and become the next
// answer, whatever the pointer, the snaps and the lock are. Those that finish a helper are left
// out, since its result takes their place, and can be refused.
pub fn type_coordinates(edit prompter: Prompter, text: Str, at: Point, clicks: Bool) -> UndoGroup?
    fails Refusal {
  require is_coordinates(text, prompter.unit, at)
  require prompter.commands.last() is some(running)
    and running.step().asks is :point
    and running.anchor() != at
    and (running.tool.helper is none
      or running.tool.repeats_last_step
      or running.answers.size + 1 < running.tool.steps.size)
    and not (running.tool.output is :edit_per_leg
      and running.answers.last() is some(:point(corner))
      and corner.at == at)

  claim succeeds and has_next_point(old prompter, prompter, result, at)

  prove meant_entry(text, prompter.unit) == :absolute(at) and text.has(';')
  prove unicode.trim(text) != ""  // So Enter reads this text, and not the default.
  prompter.set_text(text)
  prove prompter.commands.last() is some(running) and running.draft.utf8() == text
  if clicks { prompter.click() } else { prompter.enter() }
}

fn is_coordinates(text: Str, unit: Unit, at: Point) -> Bool {
  (read_entry(text, unit) == :absolute(at)) catch _ { false }
}

// The point follows the earlier answers, in the group if the command finished.
spec fn has_next_point(before: Prompter, after: Prompter, group: UndoGroup?, at: Point) -> Bool {
  was = before.commands.last() else return false
  kept = group?.answers else after.commands.last()?.answers
  answers = kept else return false
  answers.get(was.answers.size) is some(:point(pick)) and pick.at == at
}

// A point that's typed in full is accepted or refused alike, and is the same, under any two aims
// from one anchor. So no pointer, snap or lock can move it or block it.
pub fn aim_is_ignored(entry: Entry, one: Aim, other: Aim) -> Bool {
  require entry is :absolute(_) | :relative(_, _) | :polar(_, _), one.anchor == other.anchor

  claim result

  typed_or_none(one, entry) == typed_or_none(other, entry)
}

fn typed_or_none(aim: Aim, entry: Entry) -> picks.Pick? {
  aim.typed(entry) catch _ { return none }
}
