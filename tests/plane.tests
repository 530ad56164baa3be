// Plain geometry for laying out a scene and judging a click. It uses none of the library's.

import /geometry { Angle, Point, full_turn }
import /pointers { Nearby, NearbySegment }

pub type Bearing = Angle where 0 <= it < full_turn

pub fn radians_of(angle: Angle) -> F64 { (F64(angle) / 1e6).to_radians() }

// Goes along a bearing, and then to its left. The result is in the same unit as the arguments.
pub fn walk(from: (F64, F64), radians: F64, ahead: F64, left: F64) -> (F64, F64) {
  (
    from.0 + ahead * radians.cos() - left * radians.sin(),
    from.1 + ahead * radians.sin() + left * radians.cos(),
  )
}

// Returns how far a point is from a wall's line or circle, in micrometers.
pub fn gap(wall: Nearby, point: Point) -> F64 {
  (x, y) = (F64(point.x), F64(point.y))
  match wall.shape {
    :dot(at) => (x - at.x).hypot(y - at.y)
    :segment(NearbySegment { from, to }) => {
      (east, north) = (to.x - from.x, to.y - from.y)
      ((x - from.x) * north - (y - from.y) * east).abs() / east.hypot(north)
    }
    :arc(arc) => ((x - arc.center.x).hypot(y - arc.center.y) - arc.radius).abs()
  }
}
