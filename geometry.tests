const origin = Point { x: 0, y: 0 }

test "distances and angles" {
  expect origin.distance(Point { x: -3000, y: 4000 }) == 5000
  expect origin.distance(Point { x: 1000, y: 1000 }) == 1414
  expect origin.angle_to(Point { x: 5, y: 5 }) == 45 * degree
  expect origin.angle_to(Point { x: 0, y: -5 }) == 270 * degree
  expect origin.angle_to(Point { x: max_coordinate, y: -1 }) == 0
}

test "opposite corners of the drawing can be measured" {
  low = Point { x: -max_coordinate, y: -max_coordinate }
  high = Point { x: max_coordinate, y: max_coordinate }
  expect low.distance(high) == 2_828_427_124_746_190
  expect high.moved(1, 0) is none
}

test "a length along an axis is exact" (length: Coordinate, turns: i8) {
  for quarters, (east, north) in [(1, 0), (0, 1), (-1, 0), (0, -1)] {
    expected = Point { x: east * length, y: north * length }
    direction = direction_at(Int(turns) * full_turn + quarters * quarter_turn)
    expect origin.along(direction, F64(length)) == expected
    if direction_between(origin, expected) is some(toward) {
      expect origin.along(toward, F64(length.abs())) == expected
      expect origin.distance(expected) == length.abs()
    }
  }
}

test "a diagonal goes equally far along both axes" (length: Coordinate) {
  end = origin.along(direction_at(each(45, 135, 225, -45) * degree), F64(length))
    else panic("it's in range")
  expect end.x.abs() == end.y.abs()
}

test "a point that's placed at an angle is measured at that angle" (angle: Angle) {
  end = origin.along(direction_at(angle), 1e12) else panic("it's in range")
  expect origin.angle_to(end) == angle.floor_mod(full_turn)
  expect (origin.distance(end) - 1_000_000_000_000).abs() <= 1
}

test "a direction has length 1" (angle: Angle, from: Point, to: Point) {
  for way in [direction_at(angle), direction_between(from, to) else direction_at(0)] {
    expect (way.x * way.x + way.y * way.y - 1).abs() <= 1e-15
  }
}
