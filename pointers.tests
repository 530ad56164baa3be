import ./samples { meters }

// The wall curves around the origin, 50 m away.
fn ends_of_curve(start: F64, sweep: F64) -> List<Point> {
  NearbyArc { center: Position { x: 0, y: 0 }, radius: 50e6, start, sweep }.rounded().ends()
}

test "an arc ends where the editor says that it does" {
  expect ends_of_curve(10_000_000.5, 79_999_999.5).has(meters(0, 50))
}

test "an end depends only on its own angle, however the arc is described" (from: i32, to: i32) {
  // These are exact in a double, and less than a turn apart.
  (one, other) = (F64(from) / 16, F64(to) / 16)
  ends = ends_of_curve(one, other - one)
  for angle in [one, other] { expect ends.has(ends_of_curve(angle, 0)[0]) }
}

test "a full turn is a circle, wherever it starts" (start: i32) {
  expect ends_of_curve(F64(start) / each(2.0, 7.0), each(360e6, -360e6, 359_999_999.6)).is_empty()
}
