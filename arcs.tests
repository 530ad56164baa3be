import ./geometry { degree }
import ./samples { meter, meters, segment }
import ./shapes { Shape, crossings }

const circle = Arc { center: meters(0, 0), radius: 5 * meter }
const east_half = Arc { ..circle, start: 270 * degree, sweep: 180 * degree }

test "an arc can run through east" {
  expect east_half.ends() == [meters(0, -5), meters(0, 5)]
  expect east_half.middle() == meters(5, 0)
  expect east_half.quadrants() == [meters(5, 0), meters(0, 5), meters(0, -5)]
  expect Shape.arc(east_half).nearest(meters(6, 8)) == meters(3, 4)
  expect Shape.arc(east_half).nearest(meters(-6, 8)) == meters(0, 5)
}

test "a circle has no ends, and can be found from its center" {
  expect circle.ends().is_empty() and circle.middle() is none and circle.quadrants().size == 4
  expect Shape.arc(circle).nearest(meters(0, 0)) == meters(5, 0)
}

test "a segment crosses an arc only where both are" {
  expect crossings(segment(-9, 4, 9, 4), :arc(circle)) == [meters(-3, 4), meters(3, 4)]
  expect crossings(:arc(east_half), segment(-9, 4, 9, 4)) == [meters(3, 4)]
  expect crossings(segment(-2, 4, 2, 4), :arc(circle)).is_empty()
  expect crossings(segment(-9, 6, 9, 6), :arc(circle)).is_empty()
  expect crossings(segment(-1, 7, 7, 1), :arc(circle)).has(meters(3, 4))
}

test "a segment that ends on a circle meets it there" {
  column = Shape.arc(Arc { center: meters(4, 0), radius: 2 * meter })
  for x in -6..=9 {
    for y in 1..=6 {
      expect crossings(segment(6, 0, x, -y), column).has(meters(6, 0))
      expect crossings(segment(x, -y, 6, 0), column).has(meters(6, 0))
    }
  }
}

test "a slanted tangent touches a circle, unless it's three micrometers further out" {
  for reach in 1..=20 {
    tangent = segment(3 - 4 * reach, 4 + 3 * reach, 7, 1)
    expect crossings(tangent, :arc(circle)).has(meters(3, 4))
    expect crossings(tangent, :arc(Arc { ..circle, radius: circle.radius - 2 })) == [meters(3, 4)]
    expect crossings(tangent, :arc(Arc { ..circle, radius: circle.radius - 3 })).is_empty()
  }
}

fn diagonal(sum: Int) -> Shape {
  :segment(shapes.Segment { from: Point { x: sum, y: 0 }, to: Point { x: 0, y: sum } })
}

test "a tangent that was rounded off the circle still touches it" {
  // These pass 0.13, 2.96 and 3.67 micrometers outside.
  expect crossings(diagonal(7_071_068), :arc(circle)).has(Point { x: 3_535_534, y: 3_535_534 })
  expect crossings(diagonal(7_071_072), :arc(circle)) == [Point { x: 3_535_535, y: 3_535_535 }]
  expect crossings(diagonal(7_071_073), :arc(circle)).is_empty()
}

test "shapes only touch if both reach that place" {
  overlapping = Arc { ..circle, radius: circle.radius + 2 }
  expect crossings(segment(0, 5, 9, 5), :arc(Arc { ..overlapping, sweep: 90 * degree })).size == 1
  expect crossings(segment(1, 5, 9, 5), :arc(overlapping)).is_empty()

  // It stops short of where they touch, though it has crossed each of the others by then.
  short = Arc { ..overlapping, sweep: 89_990_000 }
  expect crossings(segment(-9, 5, 9, 5), :arc(short)).is_empty()
  radius = each(1, 9)
  expect short.crossings(Arc { center: meters(0, 5 + radius), radius: radius * meter }).is_empty()
}

test "circles of one size that are a hair apart still cross twice" {
  expect circle.crossings(Arc { ..circle, center: Point { x: 2, y: 0 } }).size == 2
  expect circle.crossings(Arc { ..circle, radius: circle.radius + each(0, 2) }).is_empty()
}

test "arcs cross each other" {
  expect circle.crossings(Arc { ..circle, center: meters(6, 0) }) == [meters(3, 4), meters(3, -4)]
  expect east_half.crossings(Arc { ..circle, center: meters(0, 8) }) == [meters(3, 4)]
  expect circle.crossings(Arc { center: meters(each(0, 1, 7), 0), radius: meter }).is_empty()
}

test "a tiny arc's crossings with a huge one are on the tiny one" {
  huge = Arc {
    center: Point { x: 1_247_871_073, y: 0 },
    radius: 999_968_442_751_582,
    sweep: 269_999_928,
  }

  tiny = Arc { center: Point { x: 0, y: -999_968_443_151_480 }, radius: 1, sweep: 89_999_928 }
  expect huge.crossings(tiny).all(at => at.distance(tiny.center) <= 2)

  // The small circle's center is on the large one, which is all but straight there.
  large = Arc { center: Point { x: 0, y: 1_000_000_000_000_000 }, radius: 1_000_000_000_000_000 }
  expect large.crossings(circle) == [meters(-5, 0), meters(5, 0)]
}

test "a crossing just past the end of a very flat arc isn't on it" {
  center = Point { x: -959_681_779_265_063, y: -999_453_598_102_613 }
  flat = Arc { center, radius: 2_689_092_850_342_370, sweep: 48_034_024 }
  from = Point { x: 838_485_528_522_776, y: 1_000_000_000_000_000 }
  expect crossings(:arc(flat), :segment(shapes.Segment { from, to: meters(0, 0) })).is_empty()
}

test "a tiny arc passes near its center, though its ends are rounded away from it" {
  tiny = Arc { center: meters(0, 0), radius: 2, start: 194_477_513, sweep: 0 }
  expect tiny.passes_within(2, tiny.center) and not tiny.passes_within(1, tiny.center)
}
