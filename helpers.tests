import ./geometry { degree, max_coordinate }
import ./picks { Leg }
import ./samples { meters }

fn pick(at: Point, angle: Angle = 0) -> Pick {
  Pick { at, source: :typed, leg: Leg { length: 7, angle } }
}

test "the last point and its leg's length are given as they are" {
  expect Helper.last_point.result_of(meters(0, 0), pick(meters(3, 4))) == :point(meters(3, 4))
  expect Helper.leg_length.result_of(meters(0, 0), pick(meters(3, 4))) == :length(7)
}

test "half a micrometer rounds east or north" {
  (from, to, middle) = each(
    (2, 4, 3),
    (2, 5, 4),
    (-2, -5, -3),
    (-1, 0, 0),
    (max_coordinate - 1, max_coordinate, max_coordinate),
  )

  expect Helper.middle.result_of(Point { x: from, y: to }, pick(Point { x: to, y: from }))
    == :point(Point { x: middle, y: middle })
}

fn turned(angle: Angle, turn: Angle) -> HelperResult {
  Helper.leg_angle(turn).result_of(meters(0, 0), pick(meters(1, 0), angle))
}

test turned {
  300 * degree, 90 * degree        => :angle(30 * degree)
  270 * degree, 90 * degree        => :angle(0)
  -450 * degree, 0                 => :angle(270 * degree)
  0, -1                            => :angle(359_999_999)
  Int.max_value(), Int.max_value() => :angle(109_551_614)
  Int.min_value(), Int.min_value() => :angle(250_448_384)
}
