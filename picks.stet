// Works out which point the user means.

import ./geometry { Angle, Length, Point, Vector, direction_at, direction_between }
import ./measurements { Entry }
import ./refusals { Refusal }
import ./snaps { Snap }

// The way from the anchor to a point. A typed length or angle is here exactly as it was typed, even
// where the point's coordinates had to be rounded to a micrometer.
pub data Leg { length: Length, angle: Angle }

// What decided where a point is.
pub type Source = typed | snapped(Snap) | pointer

// A point that the user gave. It has a leg if there was an earlier point to measure from, which is
// called its anchor.
pub data Pick { at: Point, source: Source, leg: Leg? }

// All that bears on a point, apart from what's typed.
pub data Aim { anchor: Point?, pointer: Point?, snap: Snap? }

// Returns the point that a click gives when nothing is typed.
pub fn Aim.pointed(self) -> Pick fails Refusal {
  pointer = @pointer else fail :no_pointer
  if @snap is some(snap) { @pick_at(snap.at, :snapped(snap)) } else { @pick_at(pointer, :pointer) }
}

// Returns the point that was typed. The aim only supplies what the entry leaves out.
pub fn Aim.typed(self, entry: Entry) -> Pick fails Refusal {
  match entry {
    :absolute(point) => @pick_at(point, :typed)
    :relative(east, north) => {
      @pick_at(@origin().moved(east, north) else fail :out_of_range, :typed)
    }
    :polar(length, angle) => @pick_along(course_at(angle), length, :typed)
    :distance(length) => @pick_along(@course(), length, :typed)
    :heading(_) => fail :unreadable
  }
}

// A way to go from the anchor. The direction can be finer than the angle.
data Course { angle: Angle, direction: Vector }

fn course_at(angle: Angle) -> Course { Course { angle, direction: direction_at(angle) } }

fn Aim.origin(self) -> Point fails Refusal { @anchor else fail :no_anchor }

// Returns the way that the user is pointing. A snap back to the anchor is ignored, or it would stop
// a short distance from being typed.
fn Aim.course(self) -> Course fails Refusal {
  origin = @origin()
  pointer = @pointer else fail :no_pointer
  target = if @snap is some(snap) and snap.at != origin { snap.at } else { pointer }
  direction = direction_between(origin, target) else fail :no_direction
  Course { angle: origin.angle_to(target), direction }
}

fn Aim.pick_along(self, course: Course, length: Length, source: Source) -> Pick fails Refusal {
  if length <= 0 { fail :not_positive }
  at = @origin().along(course.direction, F64(length)) else fail :out_of_range
  Pick { at, source, leg: Leg { length, angle: course.angle } }
}

fn Aim.pick_at(self, at: Point, source: Source) -> Pick fails Refusal {
  anchor = @anchor else return Pick { at, source, leg: none }
  if at == anchor { fail :same_point }
  Pick { at, source, leg: Leg { length: anchor.distance(at), angle: anchor.angle_to(at) } }
}
