// Draws on walls at any angle. Their points are rounded, so one place can be worked out as several
// that are a micrometer apart. That must never leave a gap, or a sliver of a wall.

import /geometry { Angle, Point, degree, full_turn }
import /picks { Pick }
import /pointers { Nearby, NearbyArc, NearbySegment, NearbyShape, Position }
import /prompter { Prompter }
import /samples { line }
import /snaps { SnapKind }
import /tools { Tool }

const reach = 100_000.0

type Bearing = Angle where 0 <= it < full_turn

// Where a building stands, and which way it faces.
data Site { east: i32, north: i32, angle: Bearing }

// Goes the way that the building faces, and then to the left.
fn Site.place(self, ahead: F64, left: F64 = 0) -> Position {
  radians = (F64(@angle) / 1e6).to_radians()
  Position {
    x: F64(@east) + ahead * radians.cos() - left * radians.sin(),
    y: F64(@north) + ahead * radians.sin() + left * radians.cos(),
  }
}

// It runs through the site, the way that the building faces.
fn Site.wall(self, is_curved: Bool) -> NearbyShape {
  if is_curved {
    :arc(NearbyArc { center: @place(0, 3e7), radius: 3e7, start: 0, sweep: 360e6 })
  } else {
    :segment(NearbySegment { from: @place(-3e6), to: @place(9e6) })
  }
}

fn started() -> Prompter {
  var prompter = Prompter.new(:millimeters)
  prompter.start(Tool { ..line(), repeats_last_step: true, output: :edit_per_leg })
  prompter
}

fn Prompter.hover(edit self, at: Position, shapes: [NearbyShape] = []) {
  @move_pointer(at, reach, shapes.map(shape => Nearby { object: 1, shape }))
}

fn Prompter.proposed(self) -> Pick {
  match (@view() else panic("no command is running")).proposal {
    :answer(:point(pick)) => pick
    :answer(_) => panic("the answer isn't a point")
    :refused(reason) => fail reason
  }
}

test "a double click on a wall adds one leg, whichever snaps are on" (
  site: Site,
  is_curved: Bool,
  slant: i8,
  turned_off: List<SnapKind>,
) {
  for step in -20..=20 {
    var prompter = started()
    prompter.set_snaps(SnapKind.all.filter(kind => kind is :edge or not turned_off.has(kind)))
    prompter.hover(site.place(F64(slant) * 1e5, 2e6))
    _ = prompter.click()
    prompter.hover(site.place(F64(step) * 20_011, F64(step) * 1_009), [site.wall(is_curved)])
    _ = prompter.click()

    // With endpoints off, the second click can snap to a place further back along the new leg.
    pick = prompter.proposed() catch :same_point { continue }
    expect turned_off.has(:endpoint) and pick.leg is some(leg) and leg.length >= 100
  }
}
