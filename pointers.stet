// What the editor reports about the pointer. It comes in the editor's own doubles, and is checked
// and rounded here, since a bad value in a ranged type would abort the editor.

import ./geometry { Coordinate, Length, Point, max_coordinate, round_length }
import ./refusals { Refusal }
import ./shapes { Segment, Shape }
import ./snaps { Feature, Pointer }

// A place in the drawing, in micrometers. It's rounded to a whole number of them.
pub data Position { x: F64, y: F64 }

pub data NearbySegment { from: Position, to: Position }

pub type NearbyShape = dot(Position) | segment(NearbySegment)

// A shape near the pointer. `object` is the editor's own id, which comes back in a snap.
pub data Nearby { object: u64, shape: NearbyShape }

pub fn read_pointer(at: Position, reach: F64, nearby: [Nearby]) -> Pointer fails Refusal {
  Pointer {
    at: at.point(),
    reach: read_distance(reach),
    nearby: nearby.map(each => Feature { object: each.object, shape: each.shape.rounded() }),
  }
}

fn NearbyShape.rounded(self) -> Shape fails Refusal {
  match self {
    :dot(at) => :dot(at.point())
    :segment(segment) => :segment(Segment { from: segment.from.point(), to: segment.to.point() })
  }
}

fn read_distance(number: F64) -> Length fails Refusal {
  if number < 0 { fail :out_of_range }
  round_length(number) else fail :out_of_range
}

fn Position.point(self) -> Point fails Refusal { Point { x: coordinate(@x), y: coordinate(@y) } }

fn coordinate(number: F64) -> Coordinate fails Refusal {
  number.round().to_int(-max_coordinate, max_coordinate) else fail :out_of_range
}
