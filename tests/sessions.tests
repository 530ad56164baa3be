// Runs random sessions through the library and through a plain model of the dialogue.

import /geometry { Point }
import /pointers { Nearby, Position }
import /prompter { Prompter }
import /samples { meter, meters, point_step }
import /tools { Answer, Tool, UndoGroup }

type Whole = Int where 0 <= it <= 2
data Spot { x: Whole, y: Whole }

// Half-meters are typed, so a typed point is never where the pointer or a snap could be.
type Draft = blank | nonsense | half_past(Spot)

type Action =
  | start_line
  | start_chain
  | hover(Spot)
  | type_text(Draft)
  | click
  | click_at(Spot)
  | enter
  | take_back
  | cancel

data Open { is_chain: Bool, points: List<Point> = [], draft: Draft = :blank }

// `finished` has the points of each command that was finished.
type Model { open: List<Open> = [], pointer: Point? = none, finished: List<List<Point>> = [] }

fn Model.act(edit self, action: Action) {
  match action {
    :start_line | :start_chain => @open.push(Open { is_chain: action is :start_chain })
    :hover(spot) => @pointer = meters(spot.x, spot.y)
    :type_text(draft) => if edit @open.last() is some(command) { command.draft = draft }
    :click | :enter => @confirm(action is :click)
    :click_at(spot) => {
      @pointer = meters(spot.x, spot.y)
      @confirm(true)
    }
    :take_back => {
      if edit @open.last() is some(command) and command.points.pop() is not none {
        command.draft = :blank
      }
    }
    :cancel => _ = @open.pop()
  }
}

fn Model.confirm(edit self, is_click: Bool) {
  edit command = @open.last() else return
  point: Point? = match command.draft {
    :nonsense => return
    :half_past(spot) => Point { x: spot.x * meter + 500_000, y: spot.y * meter + 500_000 }
    :blank => if is_click { @pointer else return } else { none }
  }

  if point is some(given) {
    if command.points.last() == given { return }
    command.points.push(given)
    command.draft = :blank
  }

  if command.points.size >= 2 and (point is none or not command.is_chain) {
    @finished.push(command.points)
    _ = @open.pop()
  }
}

fn Draft.spelled(self) -> Text {
  match self {
    :blank => ""
    :nonsense => "1,5,2"
    :half_past(spot) => "{spot.x},5;{spot.y},5"
  }
}

// The pointer is a little off the spot, and the dot there snaps it back.
fn hover(edit prompter: Prompter, spot: Spot) {
  at = Position { x: F64(spot.x * meter), y: F64(spot.y * meter) }
  prompter.move_pointer(Position { ..at, x: at.x + 9 }, 10, [Nearby { object: 1, shape: :dot(at) }])
}

fn act(edit prompter: Prompter, action: Action) -> UndoGroup? {
  match action {
    :start_line | :start_chain => {
      steps = [point_step("De"), point_step("À")]
      prompter.start(Tool {
        name: "Trait",
        steps,
        repeats_last_step: action is :start_chain,
        output: :edit_per_leg,
      })
    }
    :hover(spot) => hover(edit prompter, spot)
    :type_text(draft) => prompter.set_text(draft.spelled())
    :click => return prompter.click()
    :click_at(spot) => {
      hover(edit prompter, spot)
      return prompter.click()
    }
    :enter => return prompter.enter()
    :take_back => prompter.take_back()
    :cancel => prompter.cancel()
  }

  none
}

fn points(answers: [Answer]) -> List<Point> {
  answers.filter_map(answer => if answer is :point(pick) { pick.at } else { none })
}

test "a session agrees with the model" (actions: List<Action>) {
  var prompter = Prompter.new(:meters), model = Model {}, groups = List<UndoGroup>()
  prompter.set_snaps([:endpoint])
  for action in [Action.start_chain, :click_at(Spot { x: 0, y: 0 })] + actions {
    model.act(action)
    if (act(edit prompter, action) catch _ { none }) is some(group) { groups.push(group) }

    expect groups.map(group => points(group.answers)) == model.finished
    expect prompter.depth() == model.open.size
    if prompter.view() is some(view) and model.open.last() is some(command) {
      expect view.draft == command.draft.spelled().bytes
      expect view.placed.filter_map(shape => if shape is :dot(at) { at } else { none })
        == command.points
    }
  }

  for group in groups {
    corners = points(group.answers)
    expect group.edits.map(made => points(made.answers))
      == List.filled_by(corners.size - 1, i => copy corners[i..i + 2])
  }
}
