// What the editor reports about the pointer. It comes in the editor's own doubles, and is checked
// and rounded here, since a bad value in a ranged type would abort the editor.

import ./geometry { Coordinate, Point, max_coordinate }
import ./refusals { Refusal }

// A place in the drawing, in micrometers. It's rounded to a whole number of them.
pub data Position { x: F64, y: F64 }

pub fn Position.point(self) -> Point fails Refusal {
  Point { x: coordinate(@x), y: coordinate(@y) }
}

fn coordinate(number: F64) -> Coordinate fails Refusal {
  number.round().to_int(-max_coordinate, max_coordinate) else fail :out_of_range
}
