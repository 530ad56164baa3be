import ./arcs { Arc }
import ./geometry { offset }
import ./samples { meter, meters, segment }
import ./shapes { Segment }

fn pointer_over(shapes: [Shape], at: Point, reach: Length) -> Pointer {
  nearby = List.filled_by(shapes.size, i => Feature { object: u64(i), shape: shapes[i] })
  Pointer { at, reach, nearby }
}

// The reach is 2 m, the grid is 5 m, and the anchor is at (70, 30).
fn snap_at(x: Int, y: Int, kinds: [SnapKind] = SnapKind.all) -> (SnapKind, Point)? {
  column = Arc { center: meters(0, 50), radius: 10 * meter }
  shapes = [segment(0, 0, 100, 0), segment(20, -9, 20, 30), :dot(meters(40, 3)), :arc(column)]
  pointer = pointer_over(shapes, meters(x, y), 2 * meter)
  snap = try find_snap(pointer, meters(70, 30), SnapSettings { kinds, grid: 5 * meter }, _ => true)
  (snap.kind, snap.at)
}

test "each kind of snap is found" {
  expect snap_at(1, 1) == (:endpoint, meters(0, 0))
  expect snap_at(21, 1) == (:intersection, meters(20, 0))
  expect snap_at(49, -1) == (:midpoint, meters(50, 0))
  expect snap_at(0, 50) == (:center, meters(0, 50))
  expect snap_at(1, 61) == (:quadrant, meters(0, 60))
  expect snap_at(71, 1) == (:perpendicular, meters(70, 0))
  expect snap_at(83, 2) == (:edge, meters(83, 0))
  expect snap_at(83, -3) == (:grid, meters(85, -5))
}

test "a key point beats an edge that's nearer" {
  expect snap_at(40, 1) == (:endpoint, meters(40, 3))
}

test "an end beats a nearer key point that's within a thousandth of the reach of it" {
  (x, kind) = each((100, SnapKind.endpoint), (101, SnapKind.midpoint))
  shapes = [segment(-1, 0, 1, 0), :dot(Point { x, y: 0 })]
  pointer = pointer_over(shapes, Point { x: -50_000, y: 0 }, 100_000)
  expect find_snap(pointer, none, SnapSettings {}, _ => true)?.kind == kind
}

test "kinds can be turned off" {
  expect snap_at(21, 0, [:edge, :endpoint]) == (:edge, meters(21, 0))
  expect snap_at(21, 0, []) is none
}

test "a corner is an endpoint, and names its object" {
  pointer = pointer_over([segment(0, -4, 0, 5), segment(0, 0, 4, 0)], meters(0, 0), 1)
  snap = find_snap(pointer, none, SnapSettings {}, _ => true) else panic("there's a corner")
  expect snap.kind == :endpoint and snap.on?.object == 1
}

test "an intersection names the nearer of its two shapes" {
  shapes = [segment(-9, 0, 20, 0), segment(0, -9, 0, 20)]
  (at, nearer) = each((meters(2, 1), u64(0)), (meters(1, 2), u64(1)))
  snap = find_snap(pointer_over(shapes, at, 3 * meter), none, SnapSettings {}, _ => true)
  expect snap?.kind == :intersection and snap?.on?.object == nearer
}

test "so does a junction, even with the pointer at the limit of its reach" {
  end = Point { x: 0, y: 2 }
  shapes = [segment(-9, 0, 20, 0), :segment(Segment { from: meters(0, 20), to: end })]
  (y, nearer) = each((2 - meter, u64(0)), (2 + meter, u64(1)))
  pointer = pointer_over(shapes, Point { x: 0, y }, meter)
  snap = find_snap(pointer, none, SnapSettings { kinds: [:intersection] }, _ => true)
  expect snap?.at == end and snap?.on?.object == nearer
}

// A small drawing has many ties and near misses.
type Small = Int where -12 <= it <= 12
data Spot { x: Small, y: Small }

fn Spot.point(self) -> Point { Point { x: @x, y: @y } }

// Returns a segment's ends that are within two micrometers of another, unless they're parallel.
fn ends_on(shape: Shape, other: Shape) -> List<Point> {
  (:segment(own), :segment(Segment { from, to })) = (shape, other) else panic("both are segments")
  way = offset(from, to)
  if offset(own.from, own.to).cross(way) == 0 { return [] }
  shape.ends().filter(end => {
    gap = offset(from, end)
    share = (gap.dot(way) / way.dot(way)).clamp(0, 1)
    (gap.x - share * way.x).hypot(gap.y - share * way.y) <= 2 + 1e-9
  })
}

// Lists every place, and takes the best, or the nearest end if that's within two micrometers of it.
fn plain_snap(
  shapes: [Shape],
  at: Point,
  reach: Int,
  anchor: Point,
  kinds: [SnapKind],
) -> (SnapKind, Point)? {
  var places = List<(SnapKind, Point)>()
  for index, shape in shapes {
    if shape.nearest(at) is some(nearest) { places.push((:edge, nearest)) }
    for end in shape.ends() { places.push((:endpoint, end)) }
    if shape.middle() is some(middle) { places.push((:midpoint, middle)) }
    for foot in shape.feet(anchor) {
      if foot != anchor { places.push((:perpendicular, foot)) }
    }

    for other in shapes[..index] {
      for place in crossings(shape, other) + ends_on(shape, other) + ends_on(other, shape) {
        places.push((:intersection, place))
      }
    }
  }

  places.retain(((kind, place)) => kinds.has(kind) and place.squared_distance(at) <= reach * reach)
  places.sort_by(((kind, place)) => {
    (kind is :edge, place.squared_distance(at), Int(kind), place.x, place.y)
  })

  best = try places.first()
  end = places.first_where(((kind, _)) => kind is :endpoint) else best
  if end.1.squared_distance(best.1) <= 4 { end } else { best }
}

test "the search agrees with trying all" (lines: List<(Spot, Spot)>, at: Spot, anchor: Spot) {
  shapes = lines.map(((a, b)) => Shape.segment(Segment { from: a.point(), to: b.point() }))
  kinds = each(SnapKind.all.filter(kind => kind is not :endpoint), SnapSettings {}.kinds)
  for reach in [0, 2, 5, 40] {
    pointer = pointer_over(shapes, at.point(), reach)
    snap = find_snap(pointer, anchor.point(), SnapSettings { kinds }, _ => true)
    expect snap.map(found => (found.kind, found.at))
      == plain_snap(shapes, at.point(), reach, anchor.point(), kinds)
  }
}
