import ./geometry { degree }
import ./samples { meter, meters, segment }
import ./shapes { Shape }
import ./snaps { Feature, SnapKind }

fn locked(degrees: Int, kind: SnapKind, at: Point, shape: Shape) -> Aim {
  snap = Snap { kind, at, on: Feature { object: 1, shape } }
  Aim { anchor: meters(0, 0), pointer: at, snap, reach: 2 * meter, lock: degrees * degree }
}

test "a locked point lines up with a snap that's off its ray" {
  expect locked(0, :endpoint, meters(4, 7), segment(4, 7, 9, 9)).pointed().at == meters(4, 0)
  expect locked(45, :endpoint, meters(4, 0), segment(4, 0, 9, 9)).pointed().at == meters(2, 2)
}

test "a snap that's on the ray is met exactly" (size: u32) {
  corner = Point { x: -1 - Int(size), y: 1 + Int(size) }
  expect locked(135, :endpoint, corner, :dot(corner)).pointed().at == corner
}

test "a locked ray stops at the edge under the pointer" {
  slanted = segment(2, -3, 8, 3)
  expect locked(0, :edge, meters(6, 1), slanted).pointed().at == meters(5, 0)
}

test "a crossing that's far from the pointer is ignored" {
  almost_parallel = segment(0, 2, 200, -2)
  expect locked(0, :edge, meters(50, 1), almost_parallel).pointed().at == meters(50, 0)
}

test "the nearest multiple wraps around" {
  expect nearest_multiple(44 * degree, 90 * degree) == 0
  expect nearest_multiple(46 * degree, 90 * degree) == 90 * degree
  expect nearest_multiple(359 * degree, each(90, 7) * degree) == 0
  expect nearest_multiple(358 * degree, 7 * degree) == 357 * degree
}

test "a typed distance ends within a micrometer of that far away" (aim: Aim, length: u32) {
  pick = aim.typed(:distance(length)) catch _ { return }
  anchor = aim.anchor else panic("a distance needs an anchor")
  expect pick.leg?.length == Int(length) and (anchor.distance(pick.at) - length).abs() <= 1
}
