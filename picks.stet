// Works out which point the user means.

import ./geometry {
  Angle, Coordinate, Length, Point, Vector, direction_at, direction_between, full_turn, offset,
  round_length,
}
import ./measurements { Entry }
import ./refusals { Refusal }
import ./snaps { Feature, Pointer, Snap, SnapSettings, find_snap, is_same_place, is_within }

// The way from the anchor to a point. A typed length or angle is here exactly as it was typed, even
// where the point's coordinates had to be rounded to a micrometer.
pub data Leg { length: Length, angle: Angle }

// What decided where a point is.
pub type Source = typed | snapped(Snap) | pointer | helper

// A point can be lined up with any other kind of snap, but it's only perpendicular at the foot.
fn Source.can_give(self, at: Point) -> Bool {
  if self is :snapped(snap) and snap.kind is :perpendicular { at == snap.at } else { true }
}

// A point that the user gave. It has a leg if there was an earlier point to measure from, which is
// called its anchor.
pub data Pick { at: Point, source: Source, leg: Leg? } where source.can_give(at)

pub type AngleStep = Angle where 0 < it <= full_turn

// All that bears on a point, apart from what's typed.
pub data Aim {
  anchor: Point?,
  pointer: Point? = none,
  // If it's a perpendicular, it has to be one whose foot this aim `allows`.
  snap: Snap? = none,
  // The shapes that the snap is on, if it's a key point and a held click may stop at them instead.
  edges: List<Feature> = [],
  reach: Length = 0,
  // A lock holds the point on one ray from the anchor. Without one, a step holds it on the nearest
  // ray at a multiple of that angle.
  lock: Angle? = none,
  angle_step: AngleStep? = none,
}

// Adds the pointer, and what it snaps to.
pub fn Aim.snapped(self, pointer: Pointer, settings: SnapSettings) -> Aim {
  snap = find_snap(pointer, @anchor, settings, foot => @allows(foot))
  aim = Aim { ..self, pointer: pointer.at, reach: pointer.reach, snap, edges: [] }
  key_point = aim.key_point() else return aim
  if (@lock is none and @angle_step is none) or not settings.kinds.has(:edge) { return aim }
  Aim { ..aim, edges: pointer.nearby.filter(feature => feature.shape.touches(key_point.at)) }
}

// Does the same for a tool that makes no edits, where the angle step gives way to a key point.
pub fn Aim.measuring(self, pointer: Pointer, settings: SnapSettings) -> Aim {
  (some(anchor), none, some(_)) =
    (@anchor, @lock, @angle_step) else return @snapped(pointer, settings)
  free = Aim { anchor }.snapped(pointer, settings)

  // The step only rules out some key points, so where there are none, the snap is the same.
  key_point = free.key_point() else return Aim { ..free, angle_step: @angle_step }
  if is_same_place(key_point.at, anchor, pointer.reach) {
    @snapped(pointer, settings)
  } else {
    free
  }
}

fn Aim.key_point(self) -> Snap? {
  if @snap is some(snap) and snap.kind is not :edge | :grid { snap } else { none }
}

// Returns the point that a click gives when nothing is typed.
pub fn Aim.pointed(self) -> Pick fails Refusal {
  claim if succeeds { result.follows(self) }
  claim if succeeds { (result.leg is none) == (@anchor is none) }

  // A click never makes a leg that's too short to have been meant.
  claim if succeeds { not @is_at_anchor(result.at) }

  // With nothing to hold it, the point is at the snap, or else at the pointer.
  claim if @pointer is some(pointer)
      and not @is_held()
      and not @is_at_anchor(@snap?.at else pointer) {
    succeeds and result.at == (@snap?.at else pointer) and result.is_measured_from(@anchor)
  }

  claim if succeeds and @is_held() {
    result.leg is some(leg) and leg.length > 0 and match (@lock, @angle_step) {
      (some(angle), _) => leg.angle == angle
      (none, some(step)) => leg.angle % step == 0
      (none, none) => false
    }
  }

  // A held leg leaves no gap at a corner that's less than ten micrometers from its ray.
  claim if succeeds
      and @snap is some(snap)
      and snap.kind is :endpoint
      and @is_beside_leg(snap.at, result.leg, 9.999_999_999)
      and @is_ahead(snap.at, result.leg) {
    result.at == snap.at
  }

  claim if succeeds and @is_held() { @keeps_to_ray(result) }

  pointer = @pointer else fail :no_pointer
  target = @snap?.at else pointer
  if @anchor is some(anchor) and is_same_place(target, anchor, @reach) { fail :same_point }
  source: Source = if @snap is some(snap) { :snapped(snap) } else { :pointer }
  if @anchor is none or (@lock is none and @angle_step is none) { return @pick_at(target, source) }

  origin = @origin()
  course = @course()
  crossing = @crossing(origin, course)
  distance = crossing?.distance else @distance_along(origin, course.direction, target)
  length = round_length(distance) else fail :out_of_range
  if length <= 0 { fail :not_positive }

  leg = Leg { length, angle: course.angle }
  if @snap is some(snap) and is_met_exactly(snap, origin, course.angle) {
    return Pick { at: target, source, leg }
  }

  at = origin.along(course.direction, distance) else fail :out_of_range

  // A snap that's square to a slanted ray can be rounded to a hair ahead of the anchor.
  if is_same_place(at, origin, @reach) { fail :same_point }
  Pick { at, source: if crossing is some(found) { :snapped(found.snap) } else { source }, leg }
}

// Returns the snap that a click's point would name.
pub fn Aim.clicked_snap(self) -> Snap? {
  pick = @pointed() catch _ { return none }
  if pick.source is :snapped(snap) { snap } else { none }
}

// An edge snap that's this far along a ray.
data Crossing { distance: F64, snap: Snap }

// A leg that's only lined up with a key point would miss the shapes that the point is on. So this
// returns the nearest place in reach where the ray crosses one, unless the key point is met.
fn Aim.crossing(self, origin: Point, course: Course) -> Crossing? {
  claim if result is some(found) {
    @may_stop_at(found.snap)
      and @snap is some(snap)
      and not is_met_exactly(snap, origin, course.angle)
  }

  (key_point, pointer) = (try @key_point(), try @pointer)
  if is_met_exactly(key_point, origin, course.angle) { return none }

  var close = List<Crossing>()
  for feature in @edges {
    invariant every each in close { @may_stop_at(each.snap) }

    for distance in feature.shape.hits_ahead(origin, course.direction) {
      if origin.along(course.direction, distance) is some(at) and @reaches(at) {
        close.push(Crossing { distance, snap: Snap { kind: :edge, at, on: feature } })
      }
    }
  }

  // Ties end with the coordinates, so that the place doesn't depend on the order of the report.
  close.min_by(each => (each.snap.at.squared_distance(pointer), each.snap.at.x, each.snap.at.y))
}

// Rounding adds up over a room's walls, so the last one may bend by less than ten micrometers to
// close it. A corner that's exactly ten from a ray at 30° is measured a hair nearer.
const max_bend = 10 - 1e-12

// Whether a held leg ends at the snap itself, and not at a point that's worked out on its ray.
fn is_met_exactly(snap: Snap, origin: Point, angle: Angle) -> Bool {
  match snap.kind {
    :endpoint => snap.at.is_on_ray(origin, angle, max_bend)
    :intersection | :midpoint | :center | :quadrant | :grid => snap.at.is_on_ray(origin, angle)
    :perpendicular => true  // A foot is only a snap if it's on the ray.
    :edge => false          // It's met where the ray crosses it.
  }
}

// Whether it's within two micrometers of the anchor, or within a thousandth of the reach.
spec fn Aim.is_at_anchor(self, point: Point) -> Bool {
  @anchor is some(anchor) and is_within(point, anchor, max(2, @reach / 1000))
}

spec fn Aim.is_held(self) -> Bool {
  @anchor is not none and (@lock is not none or @angle_step is not none)
}

// Whether a point is less than `limit` micrometers from the line that a leg takes from the anchor.
spec fn Aim.is_beside_leg(self, point: Point, leg: Leg?, limit: F64) -> Bool {
  @anchor is some(anchor)
    and leg is some(taken)
    and offset(anchor, point).cross(direction_at(taken.angle)).abs() < limit
}

spec fn Aim.is_ahead(self, point: Point, leg: Leg?) -> Bool {
  @anchor is some(anchor)
    and leg is some(taken)
    and offset(anchor, point).dot(direction_at(taken.angle)).round() > 0
}

// The point is its leg's length along the ray, unless it's at a snap that's a hair to the side.
spec fn Aim.keeps_to_ray(self, pick: Pick) -> Bool {
  (some(anchor), some(pointer), some(leg)) = (@anchor, @pointer, pick.leg) else return false
  direction = direction_at(leg.angle)
  distance = @crossing(anchor, course_at(leg.angle))?.distance
    else @distance_along(anchor, direction, @snap?.at else pointer)
  if round_length(distance) != leg.length { return false }
  if pick.at == anchor.along(direction, distance) { return true }
  @snap is some(snap) and pick.at == snap.at and match snap.kind {
    :endpoint => @is_beside_leg(snap.at, leg, 10)
    :perpendicular => true
    else => @is_beside_leg(snap.at, leg, 1)
  }
}

// Its leg runs from the anchor to the point. This is what a measuring tool reports.
pub spec fn Pick.is_measured_from(self, anchor: Point?) -> Bool {
  from = anchor else return @leg is none
  @leg is some(leg) and leg.length == from.distance(@at) and leg.angle == from.angle_to(@at)
}

pub spec fn Aim.offers(self, snap: Snap) -> Bool { @snap == snap or @may_stop_at(snap) }

// It's an edge snap in reach, on one of the shapes that the aim's key point is on.
spec fn Aim.may_stop_at(self, snap: Snap) -> Bool {
  snap.kind is :edge
    and snap.on is some(feature)
    and @edges.has(feature)
    and @pointer is some(pointer)
    and is_within(snap.at, pointer, @reach)
}

// The pick names a snap that the aim offers, or the pointer if there's none.
pub spec fn Pick.follows(self, aim: Aim) -> Bool {
  match @source {
    :snapped(snap) => aim.offers(snap)
    :pointer => aim.snap is none and aim.pointer is not none
    :typed | :helper => false
  }
}

// Whether the lock, or else the angle step, lets a leg end at this point.
pub fn Aim.allows(self, point: Point) -> Bool {
  origin = @anchor else return true
  if @lock is some(angle) { return point.is_on_ray(origin, angle) }
  step = @angle_step else return true

  // The angle is rounded, so with a very fine step it can't say which ray is nearer.
  (below, above) = multiples_around(origin.angle_to(point), step)
  point.is_on_ray(origin, below) or point.is_on_ray(origin, above)
}

// Returns the point that was typed. The aim only supplies what the entry leaves out.
pub fn Aim.typed(self, entry: Entry) -> Pick fails Refusal {
  claim if succeeds { result.keeps(entry, @anchor) }
  claim if succeeds { (result.leg is none) == (@anchor is none) }
  claim if succeeds {
    if entry is :heading(_) { result.follows(self) } else { result.source is :typed }
  }

  claim if succeeds and entry is :absolute(_) | :relative(_, _) { result.is_measured_from(@anchor) }

  // An angle that was entered as a lock is kept exactly too.
  claim if succeeds and entry is :distance(_) and @lock is some(angle) {
    result.leg?.angle == angle
  }

  // It's refused only if there's no such point.
  claim if entry is not :heading(_) {
    if @place_of(entry) is some(at) { succeeds and result.at == at } else { fails }
  }

  match entry {
    :absolute(point) => @pick_at(point, :typed)
    :relative(east, north) => {
      @pick_at(@origin().moved(east, north) else fail :out_of_range, :typed)
    }
    :polar(length, angle) => typed_leg(@origin(), course_at(angle), length)
    :distance(length) => typed_leg(@origin(), @course(), length)
    :heading(lock) => {
      if @anchor is none { fail :no_anchor }
      Aim { ..self, lock }.pointed()
    }
  }
}

// Where an entry puts the point. It's none for a heading, which leaves that to the pointer.
pub spec fn Aim.place_of(self, entry: Entry) -> Point? {
  match entry {
    :absolute(point) => if point == @anchor { none } else { point }
    :relative(east, north) => {
      from = try @anchor
      if east == 0 and north == 0 { return none }
      Point { x: try Coordinate.of(from.x + east), y: try Coordinate.of(from.y + north) }
    }
    :polar(length, angle) => end_of_leg(try @anchor, direction_at(angle), length)
    :distance(length) => end_of_leg(try @anchor, try @way(), length)
    :heading(_) => none
  }
}

spec fn end_of_leg(from: Point, direction: Vector, length: Length) -> Point? {
  if length > 0 { from.along(direction, F64(length)) } else { none }
}

// The way that a typed distance goes.
spec fn Aim.way(self) -> Vector? {
  if @lock is some(angle) { return direction_at(angle) }
  (from, pointer) = (try @anchor, try @pointer)
  target = if @snap is some(snap) and not @is_at_anchor(snap.at) { snap.at } else { pointer }
  step = @angle_step else return direction_between(from, target)
  if target == from { none } else { direction_at(nearest_multiple(from.angle_to(target), step)) }
}

// Each number that was typed is in the pick, unchanged.
pub spec fn Pick.keeps(self, entry: Entry, anchor: Point?) -> Bool {
  match entry {
    :absolute(point) => @at == point
    :relative(east, north) =>
      anchor is some(from) and @at.x == from.x + east and @at.y == from.y + north
    :polar(length, angle) => @leg is some(leg) and leg.length == length and leg.angle == angle
    :distance(length) => @leg is some(leg) and leg.length == length
    :heading(lock) => if lock is some(angle) { @leg is some(leg) and leg.angle == angle }
  }
}

// Returns the point that a helper gave. Nothing holds it or snaps it.
pub fn handed_pick(at: Point, anchor: Point?) -> Pick fails Refusal {
  if anchor is some(from) and is_same_place(at, from, reach: 0) { fail :same_point }
  Aim { anchor }.pick_at(at, :helper)
}

// A way to go from the anchor. The direction can be finer than the angle.
data Course { angle: Angle, direction: Vector }

fn course_at(angle: Angle) -> Course { Course { angle, direction: direction_at(angle) } }

fn Aim.origin(self) -> Point fails Refusal { @anchor else fail :no_anchor }

// Returns the way that's locked, or else that the user is pointing. A snap back to the anchor is
// ignored, or it would stop a short distance from being typed.
fn Aim.course(self) -> Course fails Refusal {
  if @lock is some(angle) { return course_at(angle) }
  origin = @origin()
  pointer = @pointer else fail :no_pointer
  snapped = @snap?.at else pointer
  target = if is_same_place(snapped, origin, @reach) { pointer } else { snapped }
  direction = direction_between(origin, target) else fail :no_direction
  angle = origin.angle_to(target)
  if @angle_step is some(step) { return course_at(nearest_multiple(angle, step)) }
  Course { angle, direction }
}

fn nearest_multiple(angle: Angle, step: AngleStep) -> Angle {
  require 0 <= angle < full_turn

  claim 0 <= result < full_turn and result % step == 0
  claim 2 * min((result - angle).abs(), full_turn - (result - angle).abs()) <= step

  (below, above) = multiples_around(angle, step)
  if angle - below <= above - angle { below } else { above % full_turn }
}

// A step needn't divide a full turn, so the last gap can be shorter than the others.
fn multiples_around(angle: Angle, step: AngleStep) -> (Angle, Angle) {
  require 0 <= angle < full_turn

  below = angle.round_down(step)
  (below, min(below + step, full_turn))
}

// Returns how far along a ray the target is. If it's on an edge that the ray crosses within reach
// of there or of the pointer, the ray stops at that edge. A crossing further off is ignored, since
// an edge that's almost parallel would make the point jump.
fn Aim.distance_along(self, origin: Point, direction: Vector, target: Point) -> F64 {
  level = offset(origin, target).dot(direction)
  if @snap is some(snap) and snap.kind is :edge and snap.on is some(feature) {
    close = feature.shape.hits_ahead(origin, direction).filter(
      hit => (hit - level).abs() <= F64(@reach)
        or (origin.along(direction, hit) is some(at) and @reaches(at))
    )

    if close.min_by(hit => (hit - level).abs()) is some(hit) { return hit }
  }

  level
}

fn Aim.reaches(self, point: Point) -> Bool {
  @pointer is some(pointer) and point.is_within(@reach, pointer)
}

fn typed_leg(origin: Point, course: Course, length: Length) -> Pick fails Refusal {
  if length <= 0 { fail :not_positive }
  at = origin.along(course.direction, F64(length)) else fail :out_of_range
  Pick { at, source: :typed, leg: Leg { length, angle: course.angle } }
}

fn Aim.pick_at(self, at: Point, source: Source) -> Pick fails Refusal {
  require source.can_give(at)

  anchor = @anchor else return Pick { at, source, leg: none }
  if at == anchor { fail :same_point }
  Pick { at, source, leg: Leg { length: anchor.distance(at), angle: anchor.angle_to(at) } }
}
