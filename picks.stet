// Works out which point the user means. An aim is built from the pointer, and then a click or typed
// text turns it into a pick. This file has what those parts share.

part picks/aiming, picks/clicking, picks/typing, picks/specs

import ./geometry {
  Angle, Coordinate, Length, Point, Vector, direction_at, direction_between, full_turn, offset,
  round_length,
}
import ./measurements { Entry }
import ./refusals { Refusal }
import ./snaps { Feature, Pointer, Snap, SnapSettings, find_snap, is_same_place, is_within }
import ./tolerances { max_bend }

// The way from the anchor to a point. A typed length or angle is here exactly as it was typed, even
// where the point's coordinates had to be rounded to a micrometer.
pub data Leg { length: Length, angle: Angle }

// What decided where a point is.
pub type Source = typed | snapped(Snap) | pointer | helper

// A point can be lined up with any other kind of snap, but it's only perpendicular at the foot.
fn Source.can_give(self, at: Point) -> Bool {
  if self is :snapped(snap) and snap.kind is :perpendicular { at == snap.at } else { true }
}

// A point that the user gave. It has a leg if there was an earlier point to measure from, which is
// called its anchor.
pub data Pick { at: Point, source: Source, leg: Leg? } where source.can_give(at)

pub type AngleStep = Angle where 0 < it <= full_turn

// All that bears on a point, apart from what's typed.
pub data Aim {
  anchor: Point?,
  pointer: Point? = none,
  // If it's a perpendicular, it has to be one whose foot this aim `allows`.
  snap: Snap? = none,
  // The shapes that the snap is on, if it's a key point and a held click may stop at them instead.
  edges: List<Feature> = [],
  reach: Length = 0,
  // A lock holds the point on one ray from the anchor. Without one, a step holds it on the nearest
  // ray at a multiple of that angle.
  lock: Angle? = none,
  angle_step: AngleStep? = none,
}

// Returns the point that a helper gave. Nothing holds it or snaps it.
pub fn handed_pick(at: Point, anchor: Point?) -> Pick fails Refusal {
  if anchor is some(from) and is_same_place(at, from, reach: 0) { fail :same_point }
  Aim { anchor }.pick_at(at, :helper)
}

fn Aim.pick_at(self, at: Point, source: Source) -> Pick fails Refusal {
  require source.can_give(at)

  anchor = @anchor else return Pick { at, source, leg: none }
  if at == anchor { fail :same_point }
  Pick { at, source, leg: Leg { length: anchor.distance(at), angle: anchor.angle_to(at) } }
}

fn Aim.origin(self) -> Point fails Refusal { @anchor else fail :no_anchor }

// A way to go from the anchor. The direction can be finer than the angle.
data Course { angle: Angle, direction: Vector }

fn course_at(angle: Angle) -> Course { Course { angle, direction: direction_at(angle) } }

// Returns the way that's locked, or else that the user is pointing. A snap back to the anchor is
// ignored, or it would stop a short distance from being typed.
fn Aim.course(self) -> Course fails Refusal {
  if @lock is some(angle) { return course_at(angle) }
  origin = @origin()
  pointer = @pointer else fail :no_pointer
  snapped = @snap?.at else pointer
  target = if is_same_place(snapped, origin, @reach) { pointer } else { snapped }
  direction = direction_between(origin, target) else fail :no_direction
  angle = origin.angle_to(target)
  if @angle_step is some(step) { return course_at(nearest_multiple(angle, step)) }
  Course { angle, direction }
}

fn nearest_multiple(angle: Angle, step: AngleStep) -> Angle {
  require 0 <= angle < full_turn

  claim 0 <= result < full_turn and result % step == 0
  claim 2 * min((result - angle).abs(), full_turn - (result - angle).abs()) <= step

  (below, above) = multiples_around(angle, step)
  if angle - below <= above - angle { below } else { above % full_turn }
}

// A step needn't divide a full turn, so the last gap can be shorter than the others.
fn multiples_around(angle: Angle, step: AngleStep) -> (Angle, Angle) {
  require 0 <= angle < full_turn

  below = angle.round_down(step)
  (below, min(below + step, full_turn))
}
