// The terms that the claims on picks are stated in. This is only for proofs. Some of it looks like
// the code, and is kept apart so that one slip can't change both.

part of picks

// Whether it's within two micrometers of the anchor, or within a thousandth of the reach.
spec fn Aim.is_at_anchor(self, point: Point) -> Bool {
  @anchor is some(anchor) and is_within(point, anchor, max(2, @reach / 1000))
}

// Its leg runs from the anchor to the point. This is what a measuring tool reports.
pub spec fn Pick.is_measured_from(self, anchor: Point?) -> Bool {
  from = anchor else return @leg is none
  @leg is some(leg) and leg.length == from.distance(@at) and leg.angle == from.angle_to(@at)
}

// The pick names a snap that the aim offers, or the pointer if there's none.
pub spec fn Pick.follows(self, aim: Aim) -> Bool {
  match @source {
    :snapped(snap) => aim.offers(snap)
    :pointer => aim.snap is none and aim.pointer is not none
    :typed | :helper => false
  }
}

pub spec fn Aim.offers(self, snap: Snap) -> Bool { @snap == snap or @may_stop_at(snap) }

// It's an edge snap in reach, on one of the shapes that the aim's key point is on.
spec fn Aim.may_stop_at(self, snap: Snap) -> Bool {
  snap.kind is :edge
    and snap.on is some(feature)
    and @edges.has(feature)
    and @pointer is some(pointer)
    and is_within(snap.at, pointer, @reach)
}

spec fn Aim.is_held(self) -> Bool {
  @anchor is not none and (@lock is not none or @angle_step is not none)
}

// Whether a point is less than `limit` micrometers from the line that a leg takes from the anchor.
spec fn Aim.is_beside_leg(self, point: Point, leg: Leg?, limit: F64) -> Bool {
  @anchor is some(anchor)
    and leg is some(taken)
    and offset(anchor, point).cross(direction_at(taken.angle)).abs() < limit
}

spec fn Aim.is_ahead(self, point: Point, leg: Leg?) -> Bool {
  @anchor is some(anchor)
    and leg is some(taken)
    and offset(anchor, point).dot(direction_at(taken.angle)).round() > 0
}

// The point is its leg's length along the ray, unless it's at a snap that's a hair to the side.
spec fn Aim.keeps_to_ray(self, pick: Pick) -> Bool {
  (some(anchor), some(pointer), some(leg)) = (@anchor, @pointer, pick.leg) else return false
  direction = direction_at(leg.angle)
  level = offset(anchor, @snap?.at else pointer).dot(direction)
  distance = @stop_for_key_point(anchor, course_at(leg.angle))?.distance
    else @stop_for_edge(anchor, direction, level)
    else level
  if round_length(distance) != leg.length { return false }
  if pick.at == anchor.along(direction, distance) { return true }
  @snap is some(snap) and pick.at == snap.at and match snap.kind {
    :endpoint => @is_beside_leg(snap.at, leg, 10)
    :perpendicular => true
    else => @is_beside_leg(snap.at, leg, 1)
  }
}

// Each number that was typed is in the pick, unchanged.
pub spec fn Pick.keeps(self, entry: Entry, anchor: Point?) -> Bool {
  match entry {
    :absolute(point) => @at == point
    :relative(east, north) =>
      anchor is some(from) and @at.x == from.x + east and @at.y == from.y + north
    :polar(length, angle) => @leg is some(leg) and leg.length == length and leg.angle == angle
    :distance(length) => @leg is some(leg) and leg.length == length
    :heading(lock) => if lock is some(angle) { @leg is some(leg) and leg.angle == angle }
  }
}

// Where an entry puts the point. It's none for a heading, which leaves that to the pointer.
pub spec fn Aim.place_of(self, entry: Entry) -> Point? {
  match entry {
    :absolute(point) => if point == @anchor { none } else { point }
    :relative(east, north) => {
      from = try @anchor
      if east == 0 and north == 0 { return none }
      Point { x: try Coordinate.of(from.x + east), y: try Coordinate.of(from.y + north) }
    }
    :polar(length, angle) => end_of_leg(try @anchor, direction_at(angle), length)
    :distance(length) => end_of_leg(try @anchor, try @way(), length)
    :heading(_) => none
  }
}

spec fn end_of_leg(from: Point, direction: Vector, length: Length) -> Point? {
  if length > 0 { from.along(direction, F64(length)) } else { none }
}

// The way that a typed distance goes.
spec fn Aim.way(self) -> Vector? {
  if @lock is some(angle) { return direction_at(angle) }
  (from, pointer) = (try @anchor, try @pointer)
  target = if @snap is some(snap) and not @is_at_anchor(snap.at) { snap.at } else { pointer }
  step = @angle_step else return direction_between(from, target)
  if target == from { none } else { direction_at(nearest_multiple(from.angle_to(target), step)) }
}
