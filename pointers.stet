// What the editor reports about the pointer. It comes in the editor's own doubles, and is checked
// and rounded here, since a bad value in a ranged type would abort the editor.

import ./arcs { Arc, Radius, Turn }
import ./geometry { Angle, Coordinate, Length, Point, full_turn, max_coordinate, round_length }
import ./refusals { Refusal }
import ./shapes { Segment, Shape }
import ./snaps { Feature, Pointer }

// A place in the drawing, in micrometers. It's rounded to a whole number of them.
pub data Position { x: F64, y: F64 }

pub data NearbySegment { from: Position, to: Position }

// The radius is in micrometers, and the angles are in millionths of a degree. A negative sweep runs
// clockwise, and a full turn or more is a circle.
pub data NearbyArc { center: Position, radius: F64, start: F64, sweep: F64 }

pub type NearbyShape = dot(Position) | segment(NearbySegment) | arc(NearbyArc)

// A shape near the pointer. `object` is the editor's own id, which comes back in a snap.
pub data Nearby { object: u64, shape: NearbyShape }

pub fn read_pointer(at: Position, reach: F64, nearby: [Nearby]) -> Pointer fails Refusal {
  Pointer {
    at: at.point(),
    reach: read_distance(reach),
    nearby: nearby.map(each => Feature { object: each.object, shape: each.shape.rounded() }),
  }
}

fn NearbyShape.rounded(self) -> Shape fails Refusal {
  match self {
    :dot(at) => :dot(at.point())
    :segment(segment) => :segment(Segment { from: segment.from.point(), to: segment.to.point() })
    :arc(arc) => arc.rounded()
  }
}

fn NearbyArc.rounded(self) -> Shape fails Refusal {
  center = @center.point()

  // Each end is rounded by itself, or the errors of the start and the sweep would add up.
  (start, end) = (read_angle(@start + min(@sweep, 0.0)), read_angle(@start + max(@sweep, 0.0)))
  is_circle = read_angle(@sweep.abs()) >= full_turn
  sweep = if is_circle { full_turn } else { Turn.of(i128(end) - start) else fail :out_of_range }

  // An arc whose radius rounds to 0 is a dot.
  radius = Radius.of(read_distance(@radius)) else return :dot(center)
  :arc(Arc { center, radius, start: start.floor_mod(full_turn), sweep })
}

fn read_angle(number: F64) -> Angle fails Refusal {
  number.round().to_int() else fail :out_of_range
}

fn read_distance(number: F64) -> Length fails Refusal {
  if number < 0 { fail :out_of_range }
  round_length(number) else fail :out_of_range
}

fn Position.point(self) -> Point fails Refusal { Point { x: coordinate(@x), y: coordinate(@y) } }

fn coordinate(number: F64) -> Coordinate fails Refusal {
  number.round().to_int(-max_coordinate, max_coordinate) else fail :out_of_range
}
