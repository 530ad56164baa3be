import ./arcs
import ./geometry { degree }
import ./samples { meter, meters, segment }
import ./shapes { Shape }
import ./snaps { Feature, SnapKind }

fn locked(degrees: Int, kind: SnapKind, at: Point, shape: Shape) -> Aim {
  snap = Snap { kind, at, on: Feature { object: 1, shape } }
  Aim { anchor: meters(0, 0), pointer: at, snap, reach: 2 * meter, lock: degrees * degree }
}

test "a locked point lines up with a snap that's off its ray" {
  expect locked(0, :endpoint, meters(4, 7), segment(4, 7, 9, 9)).pointed().at == meters(4, 0)
  expect locked(45, :endpoint, meters(4, 0), segment(4, 0, 9, 9)).pointed().at == meters(2, 2)
}

test "a snap that's on the ray is met exactly" (size: u32) {
  corner = Point { x: -1 - Int(size), y: 1 + Int(size) }
  aim = locked(135, :endpoint, corner, :dot(corner))

  // With a reach of 2 m, the first 2 mm count as the anchor.
  if corner.y <= 1414 {
    expect aim.pointed() fails :same_point
  } else {
    expect aim.pointed().at == corner
  }
}

test "no other snap is met from as far aside as a corner is" {
  kind = each(SnapKind.intersection, :midpoint, :center, :quadrant, :edge, :grid)
  at = Point { x: 5 * meter, y: each(1, -1, 9) }
  expect locked(0, kind, at, :dot(at)).pointed().at == meters(5, 0)
}

fn zoomed_in(degrees: Int, corner: Point) -> Aim {
  Aim { ..locked(degrees, :endpoint, corner, :dot(corner)), reach: 1 }
}

test "a bent leg is measured along its ray, and has to go forward" {
  corner = Point { x: 1, y: 9 }
  pick = zoomed_in(0, corner).pointed()
  expect pick.at == corner and pick.leg == Leg { length: 1, angle: 0 }
  expect zoomed_in(0, Point { x: each(0, -meter), y: 9 }).pointed() fails :not_positive
}

test "a corner that's exactly ten micrometers from a slanted ray projects onto it" {
  expect zoomed_in(30, Point { x: 20, y: 0 }).pointed().at == Point { x: 15, y: 9 }
}

test "a locked ray stops at the edge under the pointer" {
  slanted = segment(2, -3, 8, 3)
  expect locked(0, :edge, meters(6, 1), slanted).pointed().at == meters(5, 0)
}

test "a locked ray stops at an edge that ends on it" {
  (east, north) = (each(1..=9), each(-9..=0))
  shape = each(segment(4, 4, 4 + east, 4 + north), segment(4 + east, 4 + north, 4, 4))
  at = Point { x: 4 * meter + east * 10_000, y: 4 * meter + north * 10_000 }
  expect locked(45, :edge, at, shape).pointed().at == meters(4, 4)
}

test "a locked ray passes an edge that ends a micrometer short of it" {
  (end, far) = (Point { x: 4 * meter, y: 1 }, Point { x: 6 * meter, y: 2 * meter + 1 })
  (from, to) = each((end, far), (far, end))
  at = Point { x: 5 * meter, y: meter + 1 }
  expect locked(0, :edge, at, :segment(shapes.Segment { from, to })).pointed().at == meters(5, 0)
}

test "a ray that starts on a circle stops at its far side" {
  column = Shape.arc(arcs.Arc { center: meters(4, -3), radius: 5 * meter })
  expect locked(0, :edge, meters(7, 1), column).pointed().at == meters(8, 0)
}

test "a crossing that's far from the pointer is ignored" {
  almost_parallel = segment(0, 2, 200, -2)
  expect locked(0, :edge, meters(50, 1), almost_parallel).pointed().at == meters(50, 0)
}

test "a crossing counts up to the reach, and no further" {
  slanted = segment(2, -1, 8, 1)
  aim = locked(0, :edge, meters(8, 1), slanted)
  expect Aim { ..aim, reach: 3 * meter + 1 }.pointed().at == meters(5, 0)
  expect Aim { ..aim, reach: 3 * meter - 1 }.pointed().at == meters(8, 0)
}

test "the nearest multiple wraps around" {
  expect nearest_multiple(44 * degree, 90 * degree) == 0
  expect nearest_multiple(46 * degree, 90 * degree) == 90 * degree
  expect nearest_multiple(359 * degree, each(90, 7) * degree) == 0
  expect nearest_multiple(358 * degree, 7 * degree) == 357 * degree
}

test "a typed distance ends within a micrometer of that far away" (aim: Aim, length: u32) {
  pick = aim.typed(:distance(length)) catch _ { return }
  anchor = aim.anchor else panic("a distance needs an anchor")
  expect pick.leg?.length == Int(length) and (anchor.distance(pick.at) - length).abs() <= 1
}

// Whether two points are `length` apart, give or take `slack` micrometers. This has no floats.
fn are_apart(a: Point, b: Point, length: Length, slack: Length) -> Bool {
  (east, north) = (i128(b.x - a.x), i128(b.y - a.y))
  (least, most) = (i128(length - slack), i128(length + slack))
  least * least <= east * east + north * north <= most * most
}

// From here, a leg of any drawn length stays in the drawing.
type Inland = Int where it.abs() <= 900_000_000_000_000
type LegLength = Int where 0 < it <= 100_000_000_000_000

test "a typed leg ends within a micrometer of its length and angle" (
  x: Inland,
  y: Inland,
  length: LegLength,
  angle: Angle,
) {
  anchor = Point { x, y }
  at = Aim { anchor }.typed(:polar(length, angle)).at
  expect at != anchor and are_apart(anchor, at, length, 1)

  radians = (F64(angle.floor_mod(full_turn)) / 1e6).to_radians()
  (east, north) = (F64(length) * radians.cos(), F64(length) * radians.sin())
  expect (F64(at.x - x) - east).hypot(F64(at.y - y) - north) < 1
  expect Aim { anchor, lock: angle }.typed(:distance(length)).at == at
}

test "a typed distance ends within a micrometer of the line to the pointer" (
  x: Inland,
  y: Inland,
  pointer: Point,
  length: LegLength,
) {
  anchor = Point { x, y }
  if pointer == anchor { return }
  at = Aim { anchor, pointer }.typed(:distance(length)).at
  expect at != anchor and are_apart(anchor, at, length, 1)

  (east, north) = (i128(pointer.x - x), i128(pointer.y - y))
  expect east * (at.x - x) + north * (at.y - y) > 0
  expect (east * (at.y - y) - north * (at.x - x)).abs() <= anchor.distance(pointer)
}

// A direction is made of doubles, whose rounding adds up to about a micrometer over this distance.
test "a leg across the whole drawing ends within two micrometers" (from: Point, to: Point) {
  length = from.distance(to)
  entry = each(Entry.distance(length), :polar(length, from.angle_to(to)))
  pick = Aim { anchor: from, pointer: to }.typed(entry) catch reason {
    expect reason is :out_of_range or from == to
    return
  }

  expect are_apart(from, pick.at, length, 2)
}

test "the longest legs keep their typed length, though the point is rounded by more" {
  from = Point { x: 839_968_500_060_006, y: -999_999_301_135_171 }
  to = Point { x: -999_999_999_996_490, y: 988_030_758_338_735 }
  length = from.distance(to)
  pick = Aim { anchor: from, pointer: to }.typed(:distance(length))
  expect pick.leg?.length == length and are_apart(from, pick.at, length, 2)
}
