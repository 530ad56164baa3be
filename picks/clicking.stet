// Turns an aim into the point that a click gives.

part of picks

// Returns the point that a click gives when nothing is typed.
pub fn Aim.pointed(self) -> Pick fails Refusal {
  claim if succeeds { result.follows(self) }
  claim if succeeds { (result.leg is none) == (@anchor is none) }

  // A click never makes a leg that's too short to have been meant.
  claim if succeeds { not @is_at_anchor(result.at) }

  // With nothing to hold it, the point is at the snap, or else at the pointer.
  claim if @pointer is some(pointer)
      and not @is_held()
      and not @is_at_anchor(@snap?.at else pointer) {
    succeeds and result.at == (@snap?.at else pointer) and result.is_measured_from(@anchor)
  }

  claim if succeeds and @is_held() {
    result.leg is some(leg) and leg.length > 0 and match (@lock, @angle_step) {
      (some(angle), _) => leg.angle == angle
      (none, some(step)) => leg.angle % step == 0
      (none, none) => false
    }
  }

  // A held leg leaves no gap at a corner that's less than ten micrometers from its ray.
  claim if succeeds
      and @snap is some(snap)
      and snap.kind is :endpoint
      and @is_beside_leg(snap.at, result.leg, 9.999_999_999)
      and @is_ahead(snap.at, result.leg) {
    result.at == snap.at
  }

  claim if succeeds and @is_held() { @keeps_to_ray(result) }

  pointer = @pointer else fail :no_pointer
  target = @snap?.at else pointer
  if @anchor is some(anchor) and is_same_place(target, anchor, @reach) { fail :same_point }
  is_free = @anchor is none or (@lock is none and @angle_step is none)
  if is_free { @pick_at(target, @source()) } else { @held_pick(pointer) }
}

// Returns the snap that a click's point would name.
pub fn Aim.clicked_snap(self) -> Snap? {
  pick = @pointed() catch _ { return none }
  if pick.source is :snapped(snap) { snap } else { none }
}

fn Aim.source(self) -> Source {
  if @snap is some(snap) { :snapped(snap) } else { :pointer }
}

// Returns the point for a click that's held on a ray. It's at the snap if the ray meets that, or
// else where a wall stops the ray, or else level with the snap or the pointer.
fn Aim.held_pick(self, pointer: Point) -> Pick fails Refusal {
  (target, source) = (@snap?.at else pointer, @source())
  origin = @origin()
  course = @course()
  level = offset(origin, target).dot(course.direction)
  stop = @stop_for_key_point(origin, course)
  distance = stop?.distance else @stop_for_edge(origin, course.direction, level) else level
  length = round_length(distance) else fail :out_of_range
  if length <= 0 { fail :not_positive }

  leg = Leg { length, angle: course.angle }
  if @snap is some(snap) and is_met_exactly(snap, origin, course.angle) {
    return Pick { at: target, source, leg }
  }

  at = origin.along(course.direction, distance) else fail :out_of_range

  // A snap that's square to a slanted ray can be rounded to a hair ahead of the anchor.
  if is_same_place(at, origin, @reach) { fail :same_point }
  Pick { at, source: if stop is some(found) { :snapped(found.snap) } else { source }, leg }
}

// Whether a held leg ends at the snap itself, and not at a point that's worked out on its ray.
fn is_met_exactly(snap: Snap, origin: Point, angle: Angle) -> Bool {
  match snap.kind {
    :endpoint => snap.at.is_on_ray(origin, angle, max_bend)
    :intersection | :midpoint | :center | :quadrant | :grid => snap.at.is_on_ray(origin, angle)
    :perpendicular => true  // A foot is only a snap if it's on the ray.
    :edge => false          // It's met where the ray crosses it.
  }
}

// A held leg stops where its ray crosses a wall by one of the next two rules, as the snap is a key
// point or an edge. Their reach and ties are meant to differ:
// - A key point is replaced by a new edge snap, which has to be in reach of the pointer like any
//   other. The nearest to the pointer wins. Several shapes may compete, so ties go by coordinates,
//   and the place doesn't depend on the order of the report.
// - An edge snap is kept, and the leg's end just slides along the ray to meet that one shape. So a
//   crossing also counts if that slide is within reach, even with the pointer far from the ray. The
//   shortest slide wins, and a tie goes to the crossing that the ray comes to first.

// An edge snap that's this far along a ray.
data Stop { distance: F64, snap: Snap }

// A leg that's only lined up with a key point would miss the shapes that the point is on. So this
// returns the nearest place in reach where the ray crosses one, unless the key point is met.
fn Aim.stop_for_key_point(self, origin: Point, course: Course) -> Stop? {
  claim if result is some(found) {
    @may_stop_at(found.snap)
      and @snap is some(snap)
      and not is_met_exactly(snap, origin, course.angle)
  }

  (key_point, pointer) = (try @key_point(), try @pointer)
  if is_met_exactly(key_point, origin, course.angle) { return none }

  var close = List<Stop>()
  for feature in @edges {
    invariant every each in close { @may_stop_at(each.snap) }

    for distance in feature.shape.hits_ahead(origin, course.direction) {
      if origin.along(course.direction, distance) is some(at) and @reaches(at) {
        close.push(Stop { distance, snap: Snap { kind: :edge, at, on: feature } })
      }
    }
  }

  close.min_by(each => (each.snap.at.squared_distance(pointer), each.snap.at.x, each.snap.at.y))
}

// Returns how far along the ray it crosses the snapped edge. `level` is where the leg would end
// otherwise. A crossing that's out of reach is ignored, since an edge that's almost parallel would
// make the point jump.
fn Aim.stop_for_edge(self, origin: Point, direction: Vector, level: F64) -> F64? {
  some(Snap { kind: :edge, on: some(feature), .. }) = @snap else return none
  close = feature.shape.hits_ahead(origin, direction).filter(
    hit => (hit - level).abs() <= F64(@reach)
      or (origin.along(direction, hit) is some(at) and @reaches(at))
  )

  close.min_by(hit => (hit - level).abs())
}

fn Aim.reaches(self, point: Point) -> Bool {
  @pointer is some(pointer) and point.is_within(@reach, pointer)
}
