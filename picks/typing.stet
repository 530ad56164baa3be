// Turns what's typed into a point.

part of picks

// Returns the point that was typed. The aim only supplies what the entry leaves out.
pub fn Aim.typed(self, entry: Entry) -> Pick fails Refusal {
  claim if succeeds { result.keeps(entry, @anchor) }
  claim if succeeds { (result.leg is none) == (@anchor is none) }
  claim if succeeds {
    if entry is :heading(_) { result.follows(self) } else { result.source is :typed }
  }

  claim if succeeds and entry is :absolute(_) | :relative(_, _) { result.is_measured_from(@anchor) }

  // An angle that was entered as a lock is kept exactly too.
  claim if succeeds and entry is :distance(_) and @lock is some(angle) {
    result.leg?.angle == angle
  }

  // It's refused only if there's no such point.
  claim if entry is not :heading(_) {
    if @place_of(entry) is some(at) { succeeds and result.at == at } else { fails }
  }

  match entry {
    :absolute(point) => @pick_at(point, :typed)
    :relative(east, north) => {
      @pick_at(@origin().moved(east, north) else fail :out_of_range, :typed)
    }
    :polar(length, angle) => typed_leg(@origin(), course_at(angle), length)
    :distance(length) => typed_leg(@origin(), @course(), length)
    :heading(lock) => {
      if @anchor is none { fail :no_anchor }
      Aim { ..self, lock }.pointed()
    }
  }
}

fn typed_leg(origin: Point, course: Course, length: Length) -> Pick fails Refusal {
  if length <= 0 { fail :not_positive }
  at = origin.along(course.direction, F64(length)) else fail :out_of_range
  Pick { at, source: :typed, leg: Leg { length, angle: course.angle } }
}
