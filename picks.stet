// Works out which point the user means.

import ./geometry { Angle, Length, Point }

// The way from the anchor to a point. A typed length or angle is here exactly as it was typed, even
// where the point's coordinates had to be rounded to a micrometer.
pub data Leg { length: Length, angle: Angle }

// What decided where a point is.
pub type Source = typed | pointer

// A point that the user gave. It has a leg if there was an earlier point to measure from, which is
// called its anchor.
pub data Pick { at: Point, source: Source, leg: Leg? }
