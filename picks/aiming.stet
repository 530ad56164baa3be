// Builds an aim from where the pointer is.

part of picks

// Adds the pointer, and what it snaps to.
pub fn Aim.snapped(self, pointer: Pointer, settings: SnapSettings) -> Aim {
  snap = find_snap(pointer, @anchor, settings, foot => @allows(foot))
  aim = Aim { ..self, pointer: pointer.at, reach: pointer.reach, snap, edges: [] }
  key_point = aim.key_point() else return aim
  if (@lock is none and @angle_step is none) or not settings.kinds.has(:edge) { return aim }
  Aim { ..aim, edges: pointer.nearby.filter(feature => feature.shape.contains(key_point.at)) }
}

// Does the same for a tool that makes no edits, where the angle step gives way to a key point.
pub fn Aim.measuring(self, pointer: Pointer, settings: SnapSettings) -> Aim {
  (some(anchor), none, some(_)) =
    (@anchor, @lock, @angle_step) else return @snapped(pointer, settings)
  free = Aim { anchor }.snapped(pointer, settings)

  // The step only rules out some key points, so where there are none, the snap is the same.
  key_point = free.key_point() else return Aim { ..free, angle_step: @angle_step }
  if is_same_place(key_point.at, anchor, pointer.reach) {
    @snapped(pointer, settings)
  } else {
    free
  }
}

fn Aim.key_point(self) -> Snap? {
  if @snap is some(snap) and snap.kind.rank is :key_point { snap } else { none }
}

// Whether the lock, or else the angle step, lets a leg end at this point.
pub fn Aim.allows(self, point: Point) -> Bool {
  origin = @anchor else return true
  if @lock is some(angle) { return point.is_on_ray(origin, angle) }
  step = @angle_step else return true

  // The angle is rounded, so with a very fine step it can't say which ray is nearer.
  (below, above) = multiples_around(origin.angle_to(point), step)
  point.is_on_ray(origin, below) or point.is_on_ray(origin, above)
}
