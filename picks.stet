// Works out which point the user means.

import ./geometry { Angle, Length, Point }
import ./refusals { Refusal }

// The way from the anchor to a point. A typed length or angle is here exactly as it was typed, even
// where the point's coordinates had to be rounded to a micrometer.
pub data Leg { length: Length, angle: Angle }

// What decided where a point is.
pub type Source = typed | pointer

// A point that the user gave. It has a leg if there was an earlier point to measure from, which is
// called its anchor.
pub data Pick { at: Point, source: Source, leg: Leg? }

// All that bears on a point, apart from what's typed.
pub data Aim { anchor: Point?, pointer: Point? }

// Returns the point that a click gives when nothing is typed.
pub fn Aim.pointed(self) -> Pick fails Refusal {
  pointer = @pointer else fail :no_pointer
  @pick_at(pointer, :pointer)
}

fn Aim.pick_at(self, at: Point, source: Source) -> Pick fails Refusal {
  anchor = @anchor else return Pick { at, source, leg: none }
  if at == anchor { fail :same_point }
  Pick { at, source, leg: Leg { length: anchor.distance(at), angle: anchor.angle_to(at) } }
}
