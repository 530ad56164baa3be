import ./geometry { max_coordinate }
import ./samples { meters, segment }

test "the nearest point of a segment is a foot or an end" {
  shape = segment(0, 0, 4, 4)
  expect shape.nearest(meters(0, 2)) == meters(1, 1)
  expect shape.nearest(meters(9, 5)) == meters(4, 4)
  expect shape.feet(meters(9, 5)).is_empty()
  expect shape.middle() == meters(2, 2)
  expect segment(1, 1, 1, 1).nearest(meters(5, 5)) == meters(1, 1)
}

test "segments cross only within their ends" {
  expect crossings(segment(0, 0, 4, 4), segment(0, 2, 2, 0)) == [meters(1, 1)]
  expect crossings(segment(0, 0, 4, 0), segment(2, 0, 2, 3)) == [meters(2, 0)]
  expect crossings(segment(0, 0, 4, 0), segment(2, 1, 2, 3)).is_empty()
  expect crossings(segment(0, 0, 4, 0), segment(5, -1, 5, 3)).is_empty()
  expect crossings(segment(0, 0, 4, 0), segment(1, 0, 6, 0)).is_empty()
}

test "the drawing's diagonals cross exactly" {
  far = max_coordinate
  rising = Segment { from: Point { x: -far, y: -far }, to: Point { x: far, y: far } }
  falling = Segment { from: Point { x: 2 - far, y: far }, to: Point { x: far, y: 2 - far } }
  expect crossings(:segment(rising), :segment(falling)) == [Point { x: 1, y: 1 }]
}

test "the drawing's diagonal contains what's within two micrometers, and nothing else" {
  far = max_coordinate
  rising = Segment { from: Point { x: -far, y: -far }, to: Point { x: far, y: far } }
  expect rising.contains(Point { x: far - 2, y: far })
  expect not rising.contains(Point { x: each(far - 3, -far), y: far })
}

test "it doesn't matter which way segments were drawn" (a: Segment, b: Segment) {
  reversed = Shape.segment(Segment { from: a.to, to: a.from })
  expect crossings(:segment(a), :segment(b)) == crossings(:segment(b), reversed)
  expect Shape.segment(a).middle() == reversed.middle()
  expect Shape.segment(a).feet(b.from) == reversed.feet(b.from)
}

// An arc is measured here in floats, since the part of it that's nearest may be out of range.
fn is_on_arc(arc: Arc, point: Point) -> Bool {
  (way, radius) = (offset(arc.center, point), F64(arc.radius))
  degrees = (way.y.atan2(way.x).to_degrees() - F64(arc.start) / 1e6).floor_mod(360)
  if degrees <= F64(arc.sweep) / 1e6 { return (way.length() - radius).abs() <= 2 }
  [arc.start, arc.start + arc.sweep].any(angle => {
    end = geometry.direction_at(angle)
    (way.x - end.x * radius).hypot(way.y - end.y * radius).round() <= 2
  })
}

fn is_on(shape: Shape, point: Point) -> Bool {
  if shape is :arc(arc) { return is_on_arc(arc, point) }
  shape.nearest(point) is some(nearest) and nearest.distance(point) <= 2
}

test "a crossing is on both shapes" (a: Shape, b: Shape) {
  for point in crossings(a, b) { expect is_on(a, point) and is_on(b, point) }
}

test "a crossing that's rounded to a tiny circle's center is still on it" {
  center = Point { x: -844_918_321_263_559, y: 1 }
  a = Shape.arc(arcs.Arc { center, radius: 1 })
  b = Shape.segment(Segment { from: Point { x: 0, y: -700_730_454_372_675 }, to: center })
  expect crossings(a, b).all(point => is_on(a, point) and is_on(b, point))
}

test "an arc that leaves the drawing can be crossed at its edge" {
  corner = Point { x: max_coordinate, y: max_coordinate }
  a = Shape.segment(Segment { from: meters(0, 0), to: corner })
  b = Shape.arc(Arc { center: corner, radius: 1, sweep: 0 })
  expect crossings(a, b).all(point => is_on(a, point) and is_on(b, point))
}
