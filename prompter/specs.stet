// The terms that the claims on a Prompter are stated in. This is only for proofs. Some of it looks
// like the code, and is kept apart so that one slip can't change both.

part of prompter

spec fn Prompter.would_finish(self, running: Command) -> Bool {
  if running.has_every_answer() {
    return not @would_refuse(running.tool.meant_result(running.answers))
  }

  running.ends_with_default()
    and running.meant_default(@unit, @aim_under(running, running.lock)) is some(answer)
    and not @would_refuse(running.meant_final_result(answer))
}

// The view proposes what a click would do, and says whether Enter would finish the command.
spec fn Prompter.is_foretold_by(self, view: View, running: Command) -> Bool {
  if view.can_finish != @would_finish(running) { return false }
  if running.clicked_answer(@unit, @aim(running)) returns answer
      and not @would_refuse(running.meant_final_result(answer)) {
    view.proposal == :answer(answer)
  } else {
    view.proposal is :refused(_)
  }
}

// A point that's said to be perpendicular is at a foot from the anchor, on the shape that it names.
spec fn is_square_if_said(answer: Answer, anchor: Point?) -> Bool {
  if answer is :point(pick) and pick.source is :snapped(snap) and snap.kind is :perpendicular {
    pick.at == snap.at and is_foot_if_perpendicular(snap, anchor)
  }
}

// A waiting command is only touched if all those after it are helpers, and have closed.
spec fn Prompter.spares_waiting(self, before: [Command]) -> Bool {
  every i in 0..before.size - 1 {
    if i + 1 < @commands.size or any j in i + 1..before.size { before[j].tool.helper is none } {
      i < @commands.size and identical(@commands[i], before[i])
    }
  }
}

spec fn Prompter.changed_only_commands(self, before: Prompter) -> Bool {
  @unit == before.unit
    and @pointer == before.pointer
    and @snapping == before.snapping
    and @angle_step == before.angle_step
}

// A helper is running, and the command that it serves is ready for this result.
spec fn Prompter.awaits(self, handed: HelperResult) -> Bool {
  @commands.size >= 2
    and @commands[@commands.size - 1].tool.helper is not none
    and @commands[@commands.size - 2].is_ready_for(handed)
}

spec fn Prompter.meant_delivery(self, handed: HelperResult) -> Delivery? {
  delivery_to(@commands[..max(@commands.size - 1, 0)], @commands.size - 2, handed, @unit)
}

spec fn Prompter.would_refuse(self, handed: HelperResult?) -> Bool {
  handed is some(given) and @meant_delivery(given) is none
}

// The answer was recorded, or if it finishes a helper, that helper's result was handed over.
spec fn Prompter.has_accepted(self, before: Prompter, answer: Answer, group: UndoGroup?) -> Bool {
  running = before.commands.last() else return false
  handed =
    running.meant_final_result(answer) else return @has_recorded(before.commands, answer, group)
  @has_handed_over(before, handed, group)
}

// The helpers that the result finishes are gone, and just one command has a handover.
spec fn Prompter.has_handed_over(
  self,
  before: Prompter,
  handed: HelperResult,
  group: UndoGroup?,
) -> Bool {
  delivery = before.meant_delivery(handed) else return false
  served = before.commands.get(delivery.to) else return false
  kept = before.commands[..delivery.to + 1]
  match delivery.handover {
    :answer(answer) => @has_recorded(kept, answer, group)
    :draft(text) => group is none and @still_runs(kept, served.answers, text, served.lock)
    :lock(angle) => group is none and @still_runs(kept, served.answers, served.draft, angle)
  }
}

// The answer follows the earlier ones, and the command finishes exactly if that was its last step.
spec fn Prompter.has_recorded(self, before: [Command], answer: Answer, group: UndoGroup?) -> Bool {
  running = before.last() else return false
  answers = running.answers + [answer]
  if answers.size >= running.tool.steps.size and not running.tool.repeats_last_step {
    @has_finished(before, answers, group)
  } else {
    group is none and @still_runs(before, answers, [], none)
  }
}

// There's a group that's made from these answers, and the command is gone, so it can't make
// another.
spec fn Prompter.has_finished(
  self,
  before: [Command],
  answers: [Answer],
  group: UndoGroup?,
) -> Bool {
  @commands.size == before.size - 1
    and before.last() is some(running)
    and running.tool.helper is none
    and group is some(made)
    and made.is_made_from(running.tool, answers)
    and running.tool.accepts(made.answers)
    and running.tool.makes_no_empty_leg(made.answers)
}

// The same command is running, and now holds these.
spec fn Prompter.still_runs(
  self,
  before: [Command],
  answers: [Answer],
  draft: [u8],
  lock: Angle?,
) -> Bool {
  @commands.size == before.size
    and before.last() is some(was)
    and @commands.last() is some(running)
    and running.holds(was.tool, answers, draft, lock)
}
