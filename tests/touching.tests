// Snaps to where shapes touch. Rounding leaves them a hair apart, or a hair into each other.

import ./driving { curved, hover, landing, started, straight }
import /geometry { Point }
import /pointers { Nearby }
import /samples { meter, meters, one_question }
import /snaps { SnapKind }

fn click(
  x: F64,
  y: F64,
  nearby: [Nearby],
  kinds: [SnapKind] = SnapKind.all,
  reach: F64 = 0.15,
) -> (Point, SnapKind?) {
  var prompter = started(one_question(:point))
  prompter.set_snaps(kinds)
  hover(edit prompter, x, y, nearby, reach)
  landing(prompter)
}

const slanted = straight(0, 0, 6.92820323, 4)

test "a column that touches a slanted wall has an intersection there" {
  (at, kind) = click(0.876025, 0.5, [slanted, curved(0.81602540, 0.58660254, 0.1)], reach: 0.03)
  expect kind == :intersection and at.is_within(2, Point { x: 866_025, y: 500_000 })
}

test "a click meets the end of an arc that leaves a wall along its tangent" {
  expect click(1.75, 1, [slanted, curved(0.23205081, 3.59807621, 3, 300, 90)])
    == (Point { x: 1_732_051, y: meter }, :endpoint)
}

fn over_level_wall(center_y: F64) -> (Point, SnapKind?) {
  click(3.01, 0.02, [straight(0, 0, 8, 0), curved(3, center_y, 2)], [:intersection])
}

test "a circle touches a wall that it misses or overlaps by two micrometers" {
  expect over_level_wall(each(2.000002, 1.999998)) == (meters(3, 0), :intersection)
}

test "at three micrometers or more, it misses the wall or crosses it" {
  expect over_level_wall(each(2.000003, 2.000004)).1 is none
  expect over_level_wall(1.999997) == (Point { x: 3_003_464, y: 0 }, :intersection)
}

test "circles that overlap by two micrometers touch" {
  (at, kind) = click(1.01, 0.02, [curved(0, 0, 1), curved(1.999998, 0, 1)], [:intersection])
  expect kind == :intersection and at.is_within(2, meters(1, 0))
}
