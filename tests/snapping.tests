// Compares the choice of snap with a model that has its own geometry. The model works in floats,
// mostly by angles, and never rounds, so the two may differ by the library's rounding.

import math { pi, tau }
import /geometry { Point }
import /picks { Aim }
import /pointers { Nearby, NearbyArc, NearbySegment, NearbyShape, Position, read_pointer }
import /snaps { Snap, SnapKind, SnapSettings, Spacing, find_snap }

// Shapes are drawn on a small lattice of millimeters, so they often touch, overlap and tie.
type Small = Int where -6 <= it <= 6
type Radius = Int where 1 <= it <= 6
type Hours = Int where -26 <= it <= 26  // An hour is 15°.
data Spot { x: Small, y: Small }
type Drawn = dot(Spot) | segment(Spot, Spot) | arc(Spot, Radius, Hours, Hours)
type Hold = free | lock(Hours) | step(Radius)

data Scene {
  shapes: List<Drawn>,
  anchor: Spot,
  hold: Hold,
  pointer: Spot,
  jitter: (i8, i8),
  turned_off: List<SnapKind>,
  grid: u16,
} where shapes.size <= 6

const hour = 15_000_000

fn Spot.position(self) -> Position { Position { x: F64(@x * 1000), y: F64(@y * 1000) } }

fn Drawn.reported(self) -> NearbyShape {
  match self {
    :dot(at) => :dot(at.position())
    :segment(from, to) => :segment(NearbySegment { from: from.position(), to: to.position() })
    :arc(center, radius, start, sweep) => :arc(NearbyArc {
      center: center.position(),
      radius: F64(radius * 1000),
      start: F64(start * hour),
      sweep: F64(sweep * hour),
    })
  }
}

fn radians(angle: F64) -> F64 { (angle / 1e6).to_radians() }

fn gap(a: Position, b: Position) -> F64 { (b.x - a.x).hypot(b.y - a.y) }

fn bearing(from: Position, to: Position) -> F64 { (to.y - from.y).atan2(to.x - from.x) }

fn go(from: Position, way: F64, length: F64) -> Position {
  Position { x: from.x + length * way.cos(), y: from.y + length * way.sin() }
}

// Returns how far ahead a point is, going from `from` at an angle, and how far to the left.
fn seen(from: Position, way: F64, point: Position) -> (F64, F64) {
  (length, turn) = (gap(from, point), bearing(from, point) - way)
  (length * turn.cos(), length * turn.sin())
}

fn on_circle(arc: NearbyArc, way: F64) -> Position { go(arc.center, way, arc.radius) }

// Whether a point of a shape's whole line or circle is on the shape, give or take `slack`.
fn covers(shape: NearbyShape, point: Position, slack: F64) -> Bool {
  match shape {
    :dot(_) => false
    :segment(NearbySegment { from, to }) =>
      gap(from, point) + gap(point, to) <= gap(from, to) + 2 * slack
    :arc(arc) => {
      from_middle = bearing(arc.center, point) - radians(arc.start + arc.sweep / 2)
      ((from_middle + pi).floor_mod(tau) - pi).abs()
        <= radians(arc.sweep.abs()) / 2 + slack / arc.radius
    }
  }
}

// Returns the places on a shape's whole line or circle that are square to a point.
fn feet(shape: NearbyShape, point: Position) -> List<Position> {
  if shape is :segment(NearbySegment { from, to }) and from != to {
    return [go(from, bearing(from, to), seen(from, bearing(from, to), point).0)]
  }

  if shape is :arc(arc) and arc.center != point {
    return [on_circle(arc, bearing(arc.center, point)), on_circle(arc, bearing(point, arc.center))]
  }

  []
}

// Returns where a circle is cut by the line that's `level` from its center, square to `way`.
fn chord(arc: NearbyArc, way: F64, level: F64, slack: F64) -> List<Position> {
  if level.abs() > arc.radius + slack { return [] }
  half = (level / arc.radius).clamp(-1, 1).acos()
  [on_circle(arc, way - half), on_circle(arc, way + half)]
}

// Returns where two shapes' whole lines or circles meet.
fn meetings(a: NearbyShape, b: NearbyShape, slack: F64) -> List<Position> {
  match (a, b) {
    (:segment(first), :segment(second)) if first.from != first.to => {
      way = bearing(first.from, first.to)
      (near, far) = (seen(first.from, way, second.from).1, seen(first.from, way, second.to).1)
      if (near - far).abs() < 1e-6 { return [] }
      [
        go(
          second.from,
          bearing(second.from, second.to),
          gap(second.from, second.to) * near / (near - far),
        ),
      ]
    }
    (:segment(line), :arc(arc)) | (:arc(arc), :segment(line)) if line.from != line.to => {
      way = bearing(line.from, line.to)
      chord(arc, way - pi / 2, seen(line.from, way, arc.center).1, slack)
    }
    (:arc(first), :arc(second)) if first.center != second.center => {
      apart = gap(first.center, second.center)
      level = (apart.powi(2) + first.radius.powi(2) - second.radius.powi(2)) / (2 * apart)
      chord(first, bearing(first.center, second.center), level, slack)
    }
    else => []
  }
}

// If two shapes' whole lines or circles miss or overlap by less than three micrometers, returns the
// place on each that's nearest to the other.
fn touching(a: NearbyShape, b: NearbyShape) -> (Position, Position)? {
  if a is not :arc(_) and b is :arc(_) { return touching(b, a).map(((on_b, on_a)) => (on_a, on_b)) }
  :arc(arc) = a else return none
  for on_b in feet(b, arc.center) {
    on_a = on_circle(arc, bearing(arc.center, on_b))
    if gap(on_a, on_b) < 3 { return (on_a, on_b) }
  }

  none
}

// Whether two shapes aren't dots, parallel or concentric.
fn are_askew(a: NearbyShape, b: NearbyShape) -> Bool {
  not meetings(a, b, F64.infinity()).is_empty()
}

fn passes_within(shape: NearbyShape, point: Position, limit: F64) -> Bool {
  feet(shape, point).any(foot => covers(shape, foot, 1e-6) and gap(foot, point) <= limit)
    or own_places(shape, 0).any(((kind, at)) => kind is :endpoint and gap(at, point) <= limit)
}

// Returns a shape's places that don't depend on anything else.
fn own_places(shape: NearbyShape, slack: F64) -> List<(SnapKind, Position)> {
  match shape {
    :dot(at) => [(:endpoint, at)]
    :segment(NearbySegment { from, to }) => {
      [
        (:endpoint, from),
        (:endpoint, to),
        (:midpoint, go(from, bearing(from, to), gap(from, to) / 2)),
      ]
    }
    :arc(arc) => {
      var places: List<(SnapKind, Position)> = [(:center, arc.center)]
      for quarter in 0..4 {
        at = on_circle(arc, F64(quarter) * pi / 2)
        if covers(shape, at, slack) { places.push((:quadrant, at)) }
      }

      if arc.sweep.abs() < 360e6 {
        for (kind, share) in [(SnapKind.endpoint, 0.0), (:midpoint, 0.5), (:endpoint, 1.0)] {
          places.push((kind, on_circle(arc, radians(arc.start + arc.sweep * share))))
        }
      }

      places
    }
  }
}

fn Scene.at(self) -> Position {
  Position { x: F64(@pointer.x * 1000 + @jitter.0), y: F64(@pointer.y * 1000 + @jitter.1) }
}

// A foot that's near the limit of a micrometer can be rounded either way.
fn Scene.allows(self, foot: Position, is_sure: Bool) -> Bool {
  (anchor, limit) = (@anchor.position(), if is_sure { 0.25 } else { 1.75 })
  if gap(anchor, foot) < (if is_sure { 1 } else { 0.25 }) { return false }
  rays: List<Int> = match @hold {
    :free => return true
    :lock(hours) => [hours]
    :step(hours) => List.filled_by(24, i => i).filter(i => i % hours == 0)
  }

  rays.any(hours => {
    (ahead, left) = seen(anchor, radians(F64(hours * hour)), foot)
    ahead > 0 and left.abs() < limit
  })
}

// Where shapes touch, `leeway` is how far they miss or overlap, since the snap may be between them.
data Place { kind: SnapKind, at: Position, object: Size, leeway: F64 = 0 }

// Lists the places that have to be offered if `is_sure`, and otherwise all those that may be.
fn Scene.places(self, is_sure: Bool) -> List<Place> {
  (shapes, slack) = (@shapes.map(each => each.reported()), if is_sure { 1e-6 } else { 1.5 })
  var places = List<Place>()
  for object, shape in shapes {
    for (kind, at) in own_places(shape, slack) {
      places.push(Place { kind, at, object })
      if kind is :endpoint { places.push(Place { kind: :edge, at, object }) }
    }

    for at in feet(shape, @at()) {
      if covers(shape, at, slack) { places.push(Place { kind: :edge, at, object }) }
    }

    // From its center, an arc is met where it starts, going counterclockwise.
    if shape is :arc(arc) and arc.center == @at() {
      places.push(Place {
        kind: :edge,
        at: on_circle(arc, radians(arc.start + min(arc.sweep, 0.0))),
        object,
      })
    }

    for at in feet(shape, @anchor.position()) {
      if covers(shape, at, slack) and @allows(at, is_sure) {
        places.push(Place { kind: :perpendicular, at, object })
      }
    }

    for other in shapes {
      if touching(shape, other) is some((at, facing)) {
        if covers(shape, at, slack) and covers(other, facing, slack) {
          places.push(Place { kind: :intersection, at, object, leeway: gap(at, facing) })
        }
      } else {
        for at in meetings(shape, other, slack) {
          if covers(shape, at, slack) and covers(other, at, slack) {
            places.push(Place { kind: :intersection, at, object })
          }
        }
      }

      if not are_askew(shape, other) { continue }

      // An end that's near the limit of two micrometers can be rounded either way.
      for (ending, met) in [(shape, other), (other, shape)] {
        for (kind, at) in own_places(ending, slack) {
          if kind is :endpoint and passes_within(met, at, if is_sure { 0.5 } else { 3.5 }) {
            places.push(Place { kind: :intersection, at, object })
          }
        }
      }
    }
  }

  places.filter(place => not @turned_off.has(place.kind))
}

fn Scene.snap(self, reach: F64) -> Snap? {
  nearby =
    List.filled_by(@shapes.size, i => Nearby { object: u64(i), shape: @shapes[i].reported() })
  aim = Aim {
    anchor: Point { x: @anchor.x * 1000, y: @anchor.y * 1000 },
    lock: if @hold is :lock(hours) { hours * hour } else { none },
    angle_step: if @hold is :step(hours) { hours * hour } else { none },
  }

  kinds = SnapKind.all.filter(kind => not @turned_off.has(kind))
  settings = SnapSettings { kinds, grid: Spacing.of(@grid) }
  find_snap(read_pointer(@at(), reach, nearby), aim.anchor, settings, foot => aim.allows(foot))
}

fn expect_best_snap(scene: Scene, reach: F64) {
  in_reach =
    scene.places(true).filter(place => gap(place.at, scene.at()) + place.leeway <= reach - 1)
  has_grid = scene.grid > 0 and not scene.turned_off.has(:grid)
  snap = scene.snap(reach) else {
    expect in_reach.is_empty() and not has_grid
    return
  }

  at = Position { x: F64(snap.at.x), y: F64(snap.at.y) }
  if snap.kind is :grid {
    expect in_reach.is_empty() and has_grid and snap.on is none
    expect snap.at.x % scene.grid == 0 and snap.at.y % scene.grid == 0
    expect 2 * max((at.x - scene.at().x).abs(), (at.y - scene.at().y).abs()) <= F64(scene.grid)
    return
  }

  // It's a real place of the shape that it names, and none is better.
  expect gap(at, scene.at()) <= reach
  expect scene.places(false).any(place => {
    place.kind == snap.kind
      and snap.on?.object == u64(place.object)
      and gap(place.at, at) < 1.5 + place.leeway
  })

  // An end stands in for a key point that's a hair from it, so it counts as being that near.
  var distance = gap(at, scene.at())
  for twin in scene.places(false) {
    if snap.kind is :endpoint
        and twin.kind is not :edge
        and gap(twin.at, at) < max(2.0, reach / 1000) + 1 {
      distance = min(distance, gap(twin.at, scene.at()))
    }
  }

  for place in in_reach {
    if snap.kind is :edge { expect place.kind is :edge }
    if (place.kind is :edge) == (snap.kind is :edge) {
      expect distance < gap(place.at, scene.at()) + 1 + place.leeway
    }
  }
}

test "the snap is the best place in reach" (scene: Scene) {
  for reach in [200.0, 1500.0, 20_000.0] { expect_best_snap(scene, reach) }
}

test "so it is with just one kind turned on" (scene: Scene) {
  for kind in SnapKind.all {
    turned_off = SnapKind.all.filter(other => other != kind)
    expect_best_snap(Scene { ..scene, turned_off }, 20_000)
  }
}

// Few scenes have a line that's a hair from a tangent, so this puts a circle beside many lines.
test "so it is where a wall all but touches a circle" (center: Spot) {
  scene = Scene {
    shapes: [],
    anchor: center,
    hold: :free,
    pointer: center,
    jitter: (7, 9),
    turned_off: SnapKind.all.filter(kind => kind is not :intersection),
    grid: 0,
  }

  for x in -6..=6 {
    for y in -6..=6 {
      wall = Drawn.segment(Spot { x: -6, y }, Spot { x, y: 6 })
      for radius in 1..=6 {
        column = Drawn.arc(center, radius, 0, 24)
        if touching(wall.reported(), column.reported()) is none { continue }
        expect_best_snap(Scene { ..scene, shapes: [wall, column] }, 20_000)
      }
    }
  }
}
