// Gives the library any tool, any geometry and any text, in any order.

import /pointers { Nearby, Position }
import /prompter { Prompter }
import /samples { wall }
import /tools { Tool }

type Action =
  | start(Tool)
  | hover(Position, F64, List<Nearby>)
  | hover_near(i8, i8, List<Nearby>)
  | set_text(List<u8>)
  | type_leg(Int, Int)
  | lock(Int?)
  | angle_step(Int?)
  | grid(Int?)
  | click
  | enter
  | take_back
  | cancel

fn act(edit prompter: Prompter, action: Action) {
  match action {
    :start(tool) => prompter.start(tool)
    :hover(at, reach, nearby) => prompter.move_pointer(at, reach, nearby)
    :hover_near(x, y, nearby) =>
      prompter.move_pointer(Position { x: F64(x), y: F64(y) }, 4e15, nearby)
    :set_text(text) => prompter.set_text(text)
    :type_leg(length, angle) => prompter.set_text("{length}<{angle}")
    :lock(angle) => prompter.lock_angle(angle)
    :angle_step(step) => prompter.set_angle_step(step)
    :grid(spacing) => prompter.set_grid(spacing)
    :click => _ = prompter.click()
    :enter => _ = prompter.enter()
    :take_back => prompter.take_back()
    :cancel => prompter.cancel()
  }
}

test "a click always does what the preview showed" (actions: List<Action>) {
  var prompter = Prompter.new(:millimeters)
  prompter.start(wall())
  _ = prompter.enter()
  prompter.set_text("0;0")
  _ = prompter.enter()

  for action in actions {
    act(edit prompter, action) catch _ {}
    view = prompter.view() else continue

    var trial = copy prompter
    group = trial.click() catch reason {
      expect view.proposal == :refused(reason) and trial.view() == view
      continue
    }

    :answer(answer) = view.proposal else panic("the preview showed a refusal")
    if group is some(made) {
      expect made.answers.last() == answer
    } else {
      expect trial.view()?.placed == view.placed + view.pending
    }
  }
}
