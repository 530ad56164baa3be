// What a helper works out from its points, for the command that it interrupted.

import ./geometry { Angle, Coordinate, Length, Point, full_turn }
import ./picks { Pick }

// Which result a helper gives.
pub type Helper =
  | last_point
  // The middle of its first and last points. Half a micrometer rounds east or north.
  | middle
  // The length of its last point's leg.
  | leg_length
  // That leg's angle plus this turn, brought to at least 0 and under a full turn.
  | leg_angle(Angle)

pub type HelperResult = point(Point) | length(Length) | angle(Angle)

pub fn Helper.result_of(self, first: Point, last: Pick) -> HelperResult {
  proved require last.leg is not none

  claim result == @meant_result(first, last)
  claim never panics

  leg = last.leg else panic("a helper's last point has an earlier one to measure from")
  match self {
    :last_point => :point(last.at)
    :middle =>
      :point(Point { x: (first.x + last.at.x).ceil_div(2), y: (first.y + last.at.y).ceil_div(2) })
    :leg_length => :length(leg.length)
    // A lock and a turn can each be any Int, so their plain sum could overflow.
    :leg_angle(turn) => :angle((leg.angle % full_turn + turn % full_turn).floor_mod(full_turn))
  }
}

pub spec fn Helper.meant_result(self, first: Point, last: Pick) -> HelperResult? {
  match self {
    :last_point => :point(last.at)
    :middle => :point(Point { x: halfway(first.x, last.at.x), y: halfway(first.y, last.at.y) })
    :leg_length => :length((try last.leg).length)
    :leg_angle(turn) => :angle(((try last.leg).angle + turn).floor_mod(360_000_000))
  }
}

spec fn halfway(a: Coordinate, b: Coordinate) -> Coordinate {
  if (a + b) % 2 == 0 { (a + b) / 2 } else { (a + b + 1) / 2 }
}
