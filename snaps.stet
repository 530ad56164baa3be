// Chooses the place near the pointer that the user most likely means.

import ./geometry { Coordinate, Length, Point }
import ./shapes { Shape, can_intersect, crossings }
import ./tolerances { same_place_gap, same_place_parts, search_slack }

// A key point is a particular place on a shape, or an arc's center. It beats an edge snap, which is
// just the part of a shape that's nearest, and that beats the grid.
pub type Rank = key_point | edge | grid

// Key points beat edges, which beat the grid. Then the nearest wins, and then the first kind here.
pub table SnapKind | rank: Rank {
  endpoint         | :key_point
  intersection     | :key_point
  midpoint         | :key_point
  center           | :key_point
  quadrant         | :key_point
  perpendicular    | :key_point
  edge             | :edge
  grid             | :grid
}

// A shape, and the editor's id for the object that it belongs to. A shape that an open command has
// placed has no object yet.
pub data Feature { object: u64?, shape: Shape }

// For an intersection, `on` is the nearer of the two features. The grid has none.
pub data Snap { kind: SnapKind, at: Point, on: Feature? }

// Only places within `reach` of the pointer are snapped to, apart from the grid.
pub data Pointer { at: Point, reach: Length, nearby: List<Feature> }

pub type Spacing = Length where it > 0

pub data SnapSettings { kinds: List<SnapKind> = SnapKind.all, grid: Spacing? = none }

// `anchor` is where a perpendicular is dropped from, and `allows_foot` says where one may end.
pub fn find_snap(
  pointer: Pointer,
  anchor: Point?,
  settings: SnapSettings,
  allows_foot: pure fn(Point) -> Bool,
) -> Snap? {
  claim is_foot_if_perpendicular(result, anchor)
  claim if result is some(snap) and snap.kind is :perpendicular { allows_foot(snap.at) }
  claim if result is some(snap) { snap.is_near(pointer, settings.kinds) }
  claim if settings.kinds.has(:endpoint) and pointer.reaches_an_end() { is_key_point(result) }

  corner = nearest_end(pointer, settings.kinds)
  var search = Search {
    pointer: pointer.at,
    reach: pointer.reach,
    kinds: settings.kinds,
    best: corner,
  }

  var close = List<Close>()
  for feature in pointer.nearby {
    invariant if corner is not none { is_key_point(search.best) }
    invariant if search.best is some(snap) { snap.is_near(pointer, settings.kinds) }
    invariant if search.best is some(snap) and snap.kind is :perpendicular { allows_foot(snap.at) }

    if feature.shape is :arc(arc) { search.offer(:center, arc.center, feature) }
    nearest = feature.shape.nearest(pointer.at) else continue
    distance = nearest.distance(pointer.at)
    if distance > pointer.reach + search_slack { continue }
    search.offer(:edge, nearest, feature)
    search.offer_inner_points(feature, anchor, allows_foot)
    close.push(Close { feature, distance })
  }

  if settings.kinds.has(:intersection) { search.offer_intersections(close) }
  best = search.best else return grid_snap(pointer.at, settings)

  // A foot or a crossing can be rounded to a hair beside a corner, where it would leave a gap.
  if corner is some(end) and is_same_place(end.at, best.at, pointer.reach) { end } else { best }
}

fn nearest_end(pointer: Pointer, kinds: [SnapKind]) -> Snap? {
  claim if result is some(snap) { snap.kind is :endpoint and snap.is_near(pointer, kinds) }
  claim if kinds.has(:endpoint) and pointer.reaches_an_end() { result is not none }

  var search = Search { pointer: pointer.at, reach: pointer.reach, kinds }
  for feature in pointer.nearby {
    for end in feature.shape.ends() { search.offer(:endpoint, end, feature) }
  }

  search.best
}

// Whether two points are too close together for the pointer to tell apart.
pub fn is_same_place(a: Point, b: Point, reach: Length) -> Bool {
  a.is_within(max(same_place_gap, reach / same_place_parts), b)
}

data Close { feature: Feature, distance: Length }

type Search { pointer: Point, reach: Length, kinds: [SnapKind], best: Snap? = none }

fn Search.offer(edit self, kind: SnapKind, at: Point, feature: Feature) {
  if @would_take(kind, at) { @best = Snap { kind, at, on: feature } }
}

fn Search.would_take(self, kind: SnapKind, at: Point) -> Bool {
  if not @kinds.has(kind) or not at.is_within(@reach, @pointer) { return false }
  best = @best else return true
  @order(kind, at) < @order(best.kind, best.at)
}

// Ties end with the coordinates, so that the place doesn't depend on the order of the report.
fn Search.order(self, kind: SnapKind, at: Point) -> (Int, i128, Int, Int, Int) {
  (Int(kind.rank), at.squared_distance(@pointer), Int(kind), at.x, at.y)
}

// Offers the key points between a shape's ends.
fn Search.offer_inner_points(
  edit self,
  feature: Feature,
  anchor: Point?,
  allows_foot: pure fn(Point) -> Bool,
) {
  claim @best == old @best or (@is_best_on(feature) and is_key_point(@best))
  claim @best == old @best or is_foot_if_perpendicular(@best, anchor)
  claim @best == old @best
    or if @best is some(snap) and snap.kind is :perpendicular { allows_foot(snap.at) }

  if feature.shape.middle() is some(middle) { @offer(:midpoint, middle, feature) }
  if feature.shape is :arc(arc) {
    for at in arc.quadrants() { @offer(:quadrant, at, feature) }
  }

  if anchor is some(from) {
    for foot in feature.shape.feet(from) {
      invariant @best == old @best or is_foot_if_perpendicular(@best, anchor)

      if foot != from and allows_foot(foot) { @offer(:perpendicular, foot, feature) }
    }
  }
}

// An intersection is no nearer than either of its shapes. So by taking the nearest shapes first,
// most pairs in a crowded view are never tried.
fn Search.offer_intersections(edit self, take close: List<Close>) {
  claim @best == old @best or @best?.kind == :intersection
  claim @best == old @best or any each in old close { @is_best_on(each.feature) }

  close.sort_by_int(each => each.distance)
  var earlier = List<Ends>()
  for index, further in close {
    invariant @best == old @best or @best?.kind == :intersection
    invariant @best == old @best or any each in close { @is_best_on(each.feature) }
    invariant every ends in earlier {
      any each in close { each.feature == ends.feature }
    }

    if @has_key_point_within(further.distance - search_slack) { return }
    @offer_crossings(close[..index], further.feature)
    @offer_junctions(close[..index], further.feature, edit earlier)
  }
}

// Offers the places where a feature crosses or touches each of those that are nearer.
fn Search.offer_crossings(edit self, nearer: [Close], further: Feature) {
  claim @best == old @best or @best?.kind == :intersection
  claim @best == old @best or any each in nearer { @is_best_on(each.feature) }

  for each in nearer {
    for at in crossings(each.feature.shape, further.shape) {
      @offer(:intersection, at, each.feature)
    }
  }
}

// Those of a feature's ends that could win as an intersection.
data Ends { feature: Feature, points: List<Point> }

// Offers the places where a nearer feature ends on this one, and where this one ends on those.
// `earlier` has the nearer ones' ends, and this adds its own.
fn Search.offer_junctions(edit self, nearer: [Close], further: Feature, edit earlier: List<Ends>) {
  for ends in earlier { @offer_ends_on(ends, further.shape, ends.feature) }

  // No end can win here while endpoints are turned on, since it has been offered as one of those.
  points = further.shape.ends().filter(end => @would_take(:intersection, end))
  if points.is_empty() { return }
  own = Ends { feature: further, points }
  for each in nearer { @offer_ends_on(own, each.feature.shape, each.feature) }
  earlier.push(own)
}

// Offers the ends that are on another shape. The snap names `nearer`, which is one of the two.
fn Search.offer_ends_on(edit self, ends: Ends, other: Shape, nearer: Feature) {
  claim @best == old @best or (@best?.kind == :intersection and @is_best_on(nearer))

  if not can_intersect(ends.feature.shape, other) { return }
  for end in ends.points {
    if other.contains(end) { @offer(:intersection, end, nearer) }
  }
}

fn Search.has_key_point_within(self, distance: Int) -> Bool {
  @best is some(best) and best.kind.rank is :key_point and best.at.distance(@pointer) < distance
}

fn grid_snap(pointer: Point, settings: SnapSettings) -> Snap? {
  if not settings.kinds.has(:grid) { return none }
  spacing = try settings.grid
  at = Point { x: try grid_line(pointer.x, spacing), y: try grid_line(pointer.y, spacing) }
  Snap { kind: :grid, at, on: none }
}

fn grid_line(coordinate: Coordinate, spacing: Spacing) -> Coordinate? {
  Coordinate.of((coordinate + spacing / 2).round_down(spacing))
}

// The rest is only for proofs, and is kept apart from the code even where it looks the same.

// A perpendicular snap is at a foot of the shape that it names.
pub spec fn is_foot_if_perpendicular(snap: Snap?, anchor: Point?) -> Bool {
  if snap is some(found) and found.kind is :perpendicular {
    anchor is some(from) and found.on is some(feature) and feature.shape.feet(from).has(found.at)
  }
}

// Its kind is turned on. Unless it's on the grid, it's in reach and names a shape that's nearby.
pub spec fn Snap.is_near(self, pointer: Pointer, kinds: [SnapKind]) -> Bool {
  kinds.has(@kind)
    and if @kind is not :grid {
      is_within(@at, pointer.at, pointer.reach)
        and @on is some(feature)
        and pointer.nearby.has(feature)
    }
}

pub spec fn Pointer.reaches_an_end(self) -> Bool {
  any feature in @nearby {
    any end in feature.shape.ends() { is_within(end, @at, @reach) }
  }
}

pub spec fn is_key_point(snap: Snap?) -> Bool {
  snap is some(found) and found.kind is not :edge | :grid
}

pub spec fn is_within(point: Point, center: Point, reach: Int) -> Bool {
  (east, north) = (center.x - point.x, center.y - point.y)
  east * east + north * north <= reach * reach
}

// The best snap is one that could have been offered for this feature.
spec fn Search.is_best_on(self, feature: Feature) -> Bool {
  @best is some(snap)
    and @kinds.has(snap.kind)
    and is_within(snap.at, @pointer, @reach)
    and snap.on == feature
}
