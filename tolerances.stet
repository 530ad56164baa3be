// Every allowance that the geometry makes for rounding, in micrometers. A limit that's defined by
// another is the same for the same reason, and any others that are equal can change separately.
// Claims and the tests' models spell out their own numbers, so that they notice a change here.

// Rounding moves a length by up to this much.
const length_rounding = 0.5

// Rounding moves a point by up to 0.71, which is less than this.
pub const point_rounding = 1

// A point that's within this of a shape is on it. So an end that's this near to another shape is an
// intersection of the two, since rounding can leave it a hair short of a crossing.
pub const junction_gap = 2

// A circle touches a shape that it misses or overlaps by less than this. Rounding a tangent can do
// either, and the slightest overlap makes two crossings that are millimeters apart.
pub const touching_gap = 3

// A crossing that's less than this beyond a segment's end is on the segment, since a crossing at
// the end itself can be measured a hair outside.
pub const segment_overhang = length_rounding

// A point that's this far beyond an arc's end is still on the arc. It's just over what the point
// can have been rounded by.
pub const arc_overhang = 0.75

// A line that passes this far outside a circle still meets it, or rounding would lose a tangent.
// This only matters to a held ray, since shapes that are so near are already touching.
pub const grazing_gap = length_rounding

// A point that's less than this to the side of a ray is on it, since the points of a slanted ray
// are rounded.
pub const ray_gap = point_rounding

// A ray that's still within this of a shape hasn't left it. That leaves room for the shape and the
// ray's point to have been rounded, each more than once.
pub const leaving_gap = 3

// Rounding adds up over a room's walls, so the last one may bend by less than ten micrometers to
// close it. A corner that's exactly ten from a ray at 30° is measured a hair nearer.
pub const max_bend = 10 - 1e-12

// Two points that are within this are the same place, since rounding can turn one place into two.
pub const same_place_gap = 2

// Where lines meet at a shallow angle, those two can be further apart. So points are also the same
// place within one of this many parts of the reach. The reach is a few pixels, so zooming in
// separates places that really differ.
pub const same_place_parts = 1000

// A snap on a shape, or an end that's on it, can be this much nearer to the pointer than the shape
// was measured, since its nearest point and the distances are all rounded.
pub const search_slack = junction_gap + 2 * point_rounding
