// Draws on walls at any angle. Their points are rounded, so one place can be worked out as several
// that are a micrometer apart. That must never leave a gap, or a sliver of a wall.

import ./driving {
  click_at, curved, dot, enter, hover, landing, last_pick, move_to, picked, proposed, reported,
  started, straight, usual_reach,
}
import ./plane { Bearing, radians_of, walk }
import /geometry { Point, degree, full_turn }
import /measurements { angle_text }
import /picks { AngleStep, Leg, Pick }
import /pointers { Nearby, NearbyArc, NearbySegment, Position }
import /prompter { Prompter }
import /samples { chain, line, meter, meters }
import /snaps { SnapKind }

// Where a building stands, and which way it faces.
data Site { east: i32, north: i32, angle: Bearing }

fn Site.radians(self) -> F64 { radians_of(@angle) }

// Goes the way that the building faces, and then to the left. This is all in micrometers.
fn Site.place(self, ahead: F64, left: F64 = 0) -> Position {
  (x, y) = walk((F64(@east), F64(@north)), @radians(), ahead, left)
  Position { x, y }
}

fn Site.ahead(self, point: Point) -> F64 {
  F64(point.x - @east) * @radians().cos() + F64(point.y - @north) * @radians().sin()
}

fn Site.left(self, point: Point) -> F64 {
  F64(point.y - @north) * @radians().cos() - F64(point.x - @east) * @radians().sin()
}

// It runs through the site, the way that the building faces.
fn Site.wall(self, is_curved: Bool) -> Nearby {
  if is_curved {
    reported(:arc(NearbyArc { center: @place(0, 3e7), radius: 3e7, start: 0, sweep: 360e6 }))
  } else {
    reported(:segment(NearbySegment { from: @place(-3e6), to: @place(9e6) }))
  }
}

fn chain_from(at: Position) -> Prompter {
  var prompter = started(chain())
  move_to(edit prompter, at)
  _ = prompter.click()
  prompter
}

test "a double click on a slanted wall makes no sliver of a wall" {
  var prompter = started(chain(), ["0;5"])
  hover(edit prompter, 1.02, 0.47, [straight(0, 0, 7, 3)], reach: 0.25)
  _ = prompter.click()
  expect prompter.click() fails :same_point
}

test "a double click on a wall adds one leg, whichever snaps are on" (
  site: Site,
  is_curved: Bool,
  slant: i8,
  turned_off: List<SnapKind>,
) {
  for step in -20..=20 {
    var prompter = chain_from(site.place(F64(slant) * 1e5, 2e6))
    prompter.set_snaps(SnapKind.all.filter(kind => kind is :edge or not turned_off.has(kind)))
    move_to(edit prompter, site.place(F64(step) * 20_011, F64(step) * 1_009), [
      site.wall(is_curved),
    ])
    _ = prompter.click()

    // With endpoints off, the second click can snap to a place further back along the new leg.
    pick = proposed(prompter) catch :same_point { continue }
    expect turned_off.has(:endpoint) and pick.leg is some(leg) and leg.length >= 100
  }
}

test "a slanted room closes on its own start" {
  var prompter = started(chain(), ["0;0", "2<1", "3<91", "2<181"])
  _ = click_at(edit prompter, 0.02, 0.02, reach: 0.25)
  expect last_pick(prompter.enter()).at == meters(0, 0)
}

test "a slanted room closes under a lock" {
  var prompter = started(chain(), ["0;0", "2<8", "5<98", "2<188", "<278"])
  _ = click_at(edit prompter, 0.02, 0.02, reach: 0.25)
  expect last_pick(prompter.enter()).at == meters(0, 0)
}

// In millimeters.
type Side = Int where 500 <= it <= 20_000

data Room { site: Site, width: Side, depth: Side }

// The first corner is at the site.
fn Room.three_walls(self) -> Prompter {
  var prompter = chain_from(@site.place(0))
  for turns, length in [@width, @depth, @width] {
    _ = enter(edit prompter, ["{length} mm<{angle_text(@site.angle + turns * 90 * degree)}"])
  }

  prompter
}

test "a room closes from all around its first corner" (room: Room, has_neighbor: Bool) {
  site = room.site
  neighbor =
    reported(:segment(NearbySegment { from: site.place(-1e6, 2e6), to: site.place(1e6, -2e6) }))
  var prompter = room.three_walls()
  for ahead in [-2e4, 0.0, 2e4] {
    for left in [-2e4, 0.0, 2e4] {
      move_to(edit prompter, site.place(ahead, left), if has_neighbor { [neighbor] } else { [] })
      expect proposed(prompter).at == Point { x: site.east, y: site.north }
    }
  }
}

// Only its center is in reach from there.
fn column_around(center: Position) -> Nearby {
  reported(:arc(NearbyArc { center, radius: 2 * usual_reach * 1e6, start: 0, sweep: 360e6 }))
}

test "a held leg ends exactly at a key point on its ray" (
  east: i32,
  north: i32,
  step: AngleStep,
  multiple: u16,
  length: Side,
) {
  site = Site { east, north, angle: Int(multiple) % full_turn.ceil_div(step) * step }
  var prompter = chain_from(site.place(0))
  if each(true, false) { prompter.lock_angle(site.angle) } else { prompter.set_angle_step(step) }

  at = site.place(F64(length * 1000))
  move_to(edit prompter, at, [each(reported(:dot(at)), column_around(at))])
  end = proposed(prompter).at
  expect F64(end.x) == at.x.round() and F64(end.y) == at.y.round()
}

test "a held wall bends by a hair to close a room" {
  var prompter = started(chain(), ["0;0", "8<1", "3<91", "3<181", "2<91", "5<181"])
  match each(0..3) {
    0 => _ = enter(edit prompter, ["<271"])
    1 => prompter.set_text("<271")
    else => prompter.set_angle_step(1_000_000)
  }

  hover(edit prompter, 0.02, 0.01)
  _ = prompter.click()
  pick = last_pick(prompter.enter())
  expect pick.at == meters(0, 0) and pick.source is :snapped(snap) and snap.kind is :endpoint
  expect pick.leg == Leg { length: 5 * meter, angle: 271_000_000 }
}

// Each wall is rounded by up to 0.71 micrometers, so thirteen of them drift by less than ten.
type Setbacks = List<(Side, Side)> where 1 <= it.size <= 6

test "a room with up to fourteen walls closes when the last is held" (
  site: Site,
  setbacks: Setbacks,
) {
  var walls: List<(Int, Int)> = [(setbacks.sum(((width, _)) => width), 0)]
  for (width, depth) in setbacks { walls.extend([(depth, 90), (width, 180)]) }

  var prompter = chain_from(site.place(0))
  for (length, turn) in walls {
    _ = enter(edit prompter, ["{length} mm<{angle_text(site.angle + turn * degree)}"])
  }

  prompter.lock_angle(site.angle + 270 * degree)
  for ahead in [-2e4, 0.0, 2e4] {
    for left in [-2e4, 0.0, 2e4] {
      move_to(edit prompter, site.place(ahead, left))
      expect proposed(prompter).at == Point { x: site.east, y: site.north }
    }
  }
}

// The pointer is 5 m along a ray that's locked to the east.
fn locked_at(nearby: Nearby) -> Prompter {
  var prompter = started(line(), ["0;0", "<0"])
  hover(edit prompter, 5, 0, [nearby])
  prompter
}

test "a held wall bends by nine micrometers, and not by ten" {
  side = each(1, -1)
  bent = locked_at(dot(5, F64(side) * 0.000009))
  expect landing(bent) == (Point { x: 5 * meter, y: side * 9 }, :endpoint)
  expect picked(bent).leg == Leg { length: 5 * meter, angle: 0 }
  expect landing(locked_at(dot(5, F64(side) * 0.00001))) == (meters(5, 0), :endpoint)
}

test "a held wall doesn't bend for a center" {
  expect landing(locked_at(curved(5, 0.000009, 1))) == (meters(5, 0), :center)
}

test "a typed length never bends" {
  var prompter = locked_at(dot(5, 0.000009))
  prompter.set_text("5")
  pick = picked(prompter)
  expect pick.at == meters(5, 0) and pick.source == :typed
}

test "a held leg bends by less than ten micrometers for an end, and one for a center" (
  east: i32,
  north: i32,
  step: AngleStep,
  multiple: u16,
  length: Side,
) {
  site = Site { east, north, angle: Int(multiple) % full_turn.ceil_div(step) * step }
  var prompter = chain_from(site.place(0))
  if each(true, false) { prompter.lock_angle(site.angle) } else { prompter.set_angle_step(step) }

  (is_end, any_reach) = (each(true, false), each(1e-6, usual_reach))
  for left in -13..=13 {
    at = site.place(F64(length * 1000), F64(left))
    (shape, limit) = if is_end { (reported(:dot(at)), 10.0) } else { (column_around(at), 1.0) }
    move_to(edit prompter, at, [shape], any_reach)
    Pick { at: end, source: :snapped(snap), leg: some(leg) } =
      proposed(prompter) else panic("there's an anchor, and a key point in reach")

    // A very fine step can have a ray that's nearer than the site's.
    ray = Site { ..site, angle: leg.angle }
    aside = ray.left(snap.at).abs()
    expect (ray.ahead(snap.at) - F64(leg.length)).abs() < 0.501
    if aside < limit - 1e-7 {
      expect end == snap.at
    } else {
      expect ray.left(end).hypot(ray.ahead(end) - ray.ahead(snap.at)) < 0.71
    }
  }
}

// In degrees from a wall. At 0, a leg runs along it.
type Slant = Int where -80 <= it <= 80

test "a held leg is never stopped by a wall at its anchor or behind it" (
  site: Site,
  slant: Slant,
  is_curved: Bool,
  clearance: u8,
) {
  leg = Site { ..site, angle: (site.angle + slant * degree).floor_mod(full_turn) }
  start = F64(clearance) * each(0.0, 100.0)
  var prompter = chain_from(leg.place(start))
  prompter.set_snaps([:edge])
  prompter.lock_angle(leg.angle)

  // The pointer is on the wall, level with the place on the ray where the leg should end.
  for length in 20_000..=140_000 by 40_000 {
    along = (start + F64(length)) / F64(slant).to_radians().cos()
    move_to(edit prompter, site.place(along), [site.wall(is_curved)])
    pick = proposed(prompter)
    :snapped(snap) = pick.source else panic("the wall is in reach")
    expect (leg.ahead(pick.at) - leg.ahead(snap.at)).abs() < 1
  }
}

fn position_of(point: Point) -> Position { Position { x: F64(point.x), y: F64(point.y) } }

// Its center and radius are whole, so that rounding them doesn't move its end.
fn curve_from(end: Position, size: Side, sweep: F64) -> Nearby {
  part = F64(size * 200)
  center = Position { x: end.x - 3 * part, y: end.y - 4 * part }
  start = F64(4).atan2(3).to_degrees() * 1e6
  reported(:arc(NearbyArc { center, radius: 5 * part, start, sweep }))
}

test "a wall that's ended on another by a snap has an intersection with it there" (
  site: Site,
  is_curved: Bool,
  along: i16,
  slant: Slant,
  size: Side,
) {
  (wall, start) = (site.wall(is_curved), site.place(F64(along), 400_000))
  var drawing = chain_from(start)

  kind = if is_curved {
    each(SnapKind.edge, :perpendicular, :quadrant)
  } else {
    each(SnapKind.edge, :perpendicular, :midpoint, :endpoint)
  }

  // With this reach, a key point is found wherever it is on the wall.
  pointer = site.place(if kind is :edge { 0 } else { -2e6 })
  drawing.set_snaps([kind])
  move_to(edit drawing, pointer, [wall], reach: 100)
  if kind is :edge and each(true, false) { drawing.lock_angle(site.angle + (slant - 90) * degree) }
  junction = proposed(drawing).at

  end = position_of(junction)
  segment = reported(:segment(NearbySegment { from: start, to: end }))
  for partition in [segment, curve_from(end, size, 10e6), curve_from(end, size, -10e6)] {
    var prompter = started(chain())
    prompter.set_snaps([:intersection])
    move_to(edit prompter, end, [wall, partition])
    expect prompter.view()?.snap?.at == junction

    // If the partition goes a hair too far, its crossing may be the nearer.
    aside = Point { x: junction.x + 17_000, y: junction.y + 40_000 }
    move_to(edit prompter, position_of(aside), [partition, wall])
    expect prompter.view()?.snap is some(snap)
      and snap.at.squared_distance(aside) <= junction.squared_distance(aside)
  }
}
