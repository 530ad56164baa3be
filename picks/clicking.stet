// Turns an aim into the point that a click gives.

part of picks

// Returns the point that a click gives when nothing is typed.
pub fn Aim.pointed(self) -> Pick fails Refusal {
  claim if succeeds { result.follows(self) }
  claim if succeeds { (result.leg is none) == (@anchor is none) }

  // A click never makes a leg that's too short to have been meant.
  claim if succeeds { not @is_at_anchor(result.at) }

  // With nothing to hold it, the point is at the snap, or else at the pointer.
  claim if @pointer is some(pointer)
      and not @is_held()
      and not @is_at_anchor(@snap?.at else pointer) {
    succeeds and result.at == (@snap?.at else pointer) and result.is_measured_from(@anchor)
  }

  claim if succeeds and @is_held() {
    result.leg is some(leg) and leg.length > 0 and match (@lock, @angle_step) {
      (some(angle), _) => leg.angle == angle
      (none, some(step)) => leg.angle % step == 0
      (none, none) => false
    }
  }

  // A held leg leaves no gap at a corner that's less than ten micrometers from its ray.
  claim if succeeds
      and @snap is some(snap)
      and snap.kind is :endpoint
      and @is_beside_leg(snap.at, result.leg, 9.999_999_999)
      and @is_ahead(snap.at, result.leg) {
    result.at == snap.at
  }

  claim if succeeds and @is_held() { @keeps_to_ray(result) }

  pointer = @pointer else fail :no_pointer
  target = @snap?.at else pointer
  if @anchor is some(anchor) and is_same_place(target, anchor, @reach) { fail :same_point }
  source: Source = if @snap is some(snap) { :snapped(snap) } else { :pointer }
  if @anchor is none or (@lock is none and @angle_step is none) { return @pick_at(target, source) }

  origin = @origin()
  course = @course()
  crossing = @crossing(origin, course)
  distance = crossing?.distance else @distance_along(origin, course.direction, target)
  length = round_length(distance) else fail :out_of_range
  if length <= 0 { fail :not_positive }

  leg = Leg { length, angle: course.angle }
  if @snap is some(snap) and is_met_exactly(snap, origin, course.angle) {
    return Pick { at: target, source, leg }
  }

  at = origin.along(course.direction, distance) else fail :out_of_range

  // A snap that's square to a slanted ray can be rounded to a hair ahead of the anchor.
  if is_same_place(at, origin, @reach) { fail :same_point }
  Pick { at, source: if crossing is some(found) { :snapped(found.snap) } else { source }, leg }
}

// Returns the snap that a click's point would name.
pub fn Aim.clicked_snap(self) -> Snap? {
  pick = @pointed() catch _ { return none }
  if pick.source is :snapped(snap) { snap } else { none }
}

// Rounding adds up over a room's walls, so the last one may bend by less than ten micrometers to
// close it. A corner that's exactly ten from a ray at 30° is measured a hair nearer.
const max_bend = 10 - 1e-12

// Whether a held leg ends at the snap itself, and not at a point that's worked out on its ray.
fn is_met_exactly(snap: Snap, origin: Point, angle: Angle) -> Bool {
  match snap.kind {
    :endpoint => snap.at.is_on_ray(origin, angle, max_bend)
    :intersection | :midpoint | :center | :quadrant | :grid => snap.at.is_on_ray(origin, angle)
    :perpendicular => true  // A foot is only a snap if it's on the ray.
    :edge => false          // It's met where the ray crosses it.
  }
}

// An edge snap that's this far along a ray.
data Crossing { distance: F64, snap: Snap }

// A leg that's only lined up with a key point would miss the shapes that the point is on. So this
// returns the nearest place in reach where the ray crosses one, unless the key point is met.
fn Aim.crossing(self, origin: Point, course: Course) -> Crossing? {
  claim if result is some(found) {
    @may_stop_at(found.snap)
      and @snap is some(snap)
      and not is_met_exactly(snap, origin, course.angle)
  }

  (key_point, pointer) = (try @key_point(), try @pointer)
  if is_met_exactly(key_point, origin, course.angle) { return none }

  var close = List<Crossing>()
  for feature in @edges {
    invariant every each in close { @may_stop_at(each.snap) }

    for distance in feature.shape.hits_ahead(origin, course.direction) {
      if origin.along(course.direction, distance) is some(at) and @reaches(at) {
        close.push(Crossing { distance, snap: Snap { kind: :edge, at, on: feature } })
      }
    }
  }

  // Ties end with the coordinates, so that the place doesn't depend on the order of the report.
  close.min_by(each => (each.snap.at.squared_distance(pointer), each.snap.at.x, each.snap.at.y))
}

// Returns how far along a ray the target is. If it's on an edge that the ray crosses within reach
// of there or of the pointer, the ray stops at that edge. A crossing further off is ignored, since
// an edge that's almost parallel would make the point jump.
fn Aim.distance_along(self, origin: Point, direction: Vector, target: Point) -> F64 {
  level = offset(origin, target).dot(direction)
  if @snap is some(snap) and snap.kind is :edge and snap.on is some(feature) {
    close = feature.shape.hits_ahead(origin, direction).filter(
      hit => (hit - level).abs() <= F64(@reach)
        or (origin.along(direction, hit) is some(at) and @reaches(at))
    )

    if close.min_by(hit => (hit - level).abs()) is some(hit) { return hit }
  }

  level
}

fn Aim.reaches(self, point: Point) -> Bool {
  @pointer is some(pointer) and point.is_within(@reach, pointer)
}
