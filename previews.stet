// What the editor shows while a command is open.

import ./arcs { Arc, Radius }
import ./geometry { Angle, Length, Point }
import ./helpers { HelperResult }
import ./refusals { Refusal }
import ./shapes { Segment, Shape }
import ./snaps { Snap }
import ./tools { Answer, Guide, Step }

// What a click would do now.
pub type Proposal = answer(Answer) | refused(Refusal)

// A command that was interrupted, and what it has placed so far.
pub data Waiting { tool: Text, placed: List<Shape> }

pub data View {
  // The name of the running command's tool.
  tool: Text,
  // The step that's being asked, with its prompt, and its position in the tool.
  step: Step,
  step_index: Size,
  // Whether Enter with nothing typed would finish the command.
  can_finish: Bool,
  // What the entry field should hold. It changes when a step is answered or a command resumes.
  draft: List<u8>,
  lock: Angle?,
  proposal: Proposal,
  // At a helper's last step, the result that the proposed point would make.
  result: HelperResult?,
  // The snap to mark, if the proposal comes from one.
  snap: Snap?,
  // The shapes of the answers so far, and those that the proposal would add.
  placed: List<Shape>,
  pending: List<Shape>,
  // The outermost comes first.
  waiting: List<Waiting>,
}

// Returns the shapes that stand for an answer.
pub fn sketch(answer: Answer, guide: Guide, anchor: Point?) -> List<Shape> {
  var shapes = List<Shape>()
  if answer is :point(pick) {
    shapes.push(:dot(pick.at))
    if anchor is some(from) { shapes.append(guide_between(guide, from, pick.at)) }
  }

  if answer is :length(radius) and guide is :circle and anchor is some(center) {
    shapes.append(circle(center, radius))
  }

  shapes
}

fn guide_between(guide: Guide, from: Point, to: Point) -> List<Shape> {
  match guide {
    :no_guide => []
    :line => [segment(from, to)]
    :circle => circle(from, from.distance(to))
    :rectangle => {
      (across, up) = (Point { x: to.x, y: from.y }, Point { x: from.x, y: to.y })
      [segment(from, across), segment(across, to), segment(to, up), segment(up, from)]
    }
  }
}

fn segment(from: Point, to: Point) -> Shape { :segment(Segment { from, to }) }

fn circle(center: Point, length: Length) -> List<Shape> {
  radius = Radius.of(length) else return []
  [:arc(Arc { center, radius })]
}
