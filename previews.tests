import ./picks { Pick }
import ./samples { meter, meters }

fn point_answer(at: Point) -> Answer { :point(Pick { at, source: :pointer, leg: none }) }

test "a guide joins a point to its anchor" {
  (from, to) = (meters(0, 0), meters(4, 3))
  dot = Shape.dot(to)
  expect sketch(point_answer(to), each(Guide.all), none) == [dot]
  expect sketch(point_answer(to), :no_guide, from) == [dot]
  expect sketch(point_answer(to), :line, from) == [dot, samples.segment(0, 0, 4, 3)]
  expect sketch(point_answer(to), :circle, from)
    == [dot, :arc(Arc { center: from, radius: 5 * meter })]
  expect sketch(point_answer(to), :rectangle, from).flat_map(shape => shape.ends().first_items(1))
    == [to, from, meters(4, 0), to, meters(0, 3)]
}

test "a length is only drawn as a radius" {
  center = meters(1, 1)
  expect sketch(:length(meter), :circle, center) == [:arc(Arc { center, radius: meter })]
  expect sketch(:length(each(0, -1)), :circle, center).is_empty()
  expect sketch(:length(meter), :line, center).is_empty()
}
