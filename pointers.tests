import ./samples { meters }

// The wall curves around the origin, 50 m away.
fn ends_of_curve(start: F64, sweep: F64) -> List<Point> {
  NearbyArc { center: Position { x: 0, y: 0 }, radius: 50e6, start, sweep }.rounded().ends()
}

test "an arc ends where the editor says that it does" {
  expect ends_of_curve(10_000_000.5, 79_999_999.5).has(meters(0, 50))
}
