// Gives the library any tool, any geometry and any text, in any order.

import /deliveries { plan_delivery }
import /helpers { Helper, HelperResult }
import /pointers { Nearby, Position }
import /prompter { Prompter }
import /samples { helper, wall }
import /tools { Tool, UndoGroup }

type Action =
  | start(Tool)
  | help_from(Helper, Bool, i32, i32)
  | hover(Position, F64, List<Nearby>)
  | hover_near(i8, i8, List<Nearby>)
  | set_text(List<u8>)
  | type_leg(Int, Int)
  | lock(Int?)
  | angle_step(Int?)
  | grid(Int?)
  | click
  | enter
  | take_back
  | cancel

fn act(edit prompter: Prompter, action: Action) {
  match action {
    :start(tool) => prompter.start(tool)
    :help_from(gives, repeats_last_step, x, y) => {
      prompter.start(Tool { ..helper(gives), repeats_last_step })
      prompter.set_text("{x};{y}")
      _ = prompter.enter()
    }
    :hover(at, reach, nearby) => prompter.move_pointer(at, reach, nearby)
    :hover_near(x, y, nearby) =>
      prompter.move_pointer(Position { x: F64(x), y: F64(y) }, 4e15, nearby)
    :set_text(text) => prompter.set_text(text)
    :type_leg(length, angle) => prompter.set_text("{length}<{angle}")
    :lock(angle) => prompter.lock_angle(angle)
    :angle_step(step) => prompter.set_angle_step(step)
    :grid(spacing) => prompter.set_grid(spacing)
    :click => _ = prompter.click()
    :enter => _ = prompter.enter()
    :take_back => prompter.take_back()
    :cancel => prompter.cancel()
  }
}

// The click did what this result would do to the commands that were waiting.
fn has_handed_over(
  before: Prompter,
  handed: HelperResult,
  after: Prompter,
  group: UndoGroup?,
) -> Bool {
  delivery = plan_delivery(before.commands[..before.depth() - 1], handed, before.unit)
  match delivery.handover {
    :answer(answer) => (group?.answers else after.commands[delivery.to].answers)
      == before.commands[delivery.to].answers + [answer]
    :draft(text) => after.commands[delivery.to].draft == text.bytes
    :lock(angle) => after.commands[delivery.to].lock == angle
  }
}

test "a click always does what the preview showed" (actions: List<Action>) {
  var prompter = Prompter.new(:millimeters)
  prompter.start(wall())
  _ = prompter.enter()
  prompter.set_text("0;0")
  _ = prompter.enter()

  for action in actions {
    act(edit prompter, action) catch _ {}
    view = prompter.view() else continue

    var trial = copy prompter
    group = trial.click() catch reason {
      expect view.proposal == :refused(reason) and trial.view() == view
      continue
    }

    :answer(answer) = view.proposal else panic("the preview showed a refusal")
    is_helper = prompter.commands.last()?.tool.helper is not none
    if is_helper and trial.depth() < prompter.depth() {
      expect view.result is some(shown) and has_handed_over(prompter, shown, trial, group)
    } else if group is some(made) {
      expect made.answers.last() == answer
    } else {
      expect trial.view()?.placed == view.placed + view.pending
    }
  }
}
