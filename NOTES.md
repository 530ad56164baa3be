# Notes
## Open questions
None.

## What must always hold
1. What I type beats any snap, lock or pointer position, and is kept exactly. If it can't be kept, it's refused, and never rounded.
2. A comma is always a decimal comma: `3,5` is never the point (3, 5).
3. A division is read in the same way wherever a length or an angle can be typed, by a click and by Enter.
4. A refused answer costs me nothing that I've already entered.
5. A command that I interrupt comes back as I left it, apart from what a helper hands to it. A helper hands over exactly its result, once, or leaves every waiting command as it was. It never changes an earlier answer.
6. Canceling makes no edit, and finishing makes exactly one undo group, with all of that command's answers and no others. That holds however many helpers I use, since a helper makes no group of its own.
7. The view says that I can finish exactly when Enter with nothing typed would finish the running command.
8. A point that a lock or an angle step holds is never 10 µm or more to the side of its ray. A held click that snaps to a corner nearer to the ray than that ends exactly on that corner.
9. A held point that's said to be snapped to a perpendicular is at that perpendicular's foot, on the shape. A held click that snaps to an edge ends on it, if its ray crosses it within reach.
10. Unless I lock an angle, clicking two corners measures between those corners.
11. A wall that I ended on another by a snap has an intersection with it there, unless they run along each other. A curved wall is an exception: its end has the same limit of 2 µm, and the rounding of its report can leave it further short than that.

## Other rules
### Typing
- No thousands separator is accepted, so `1 500` and `1.500,5` are refused.
- Coordinates reach a million kilometers from the origin. The editor's doubles are rounded to a micrometer or a millionth of a degree.
- A quotient is refused as too precise before a step's limits are tried.
- A divisor may start with zeros. A bad one is unreadable, even if the measurement before it is too fine or too large.
- A typed distance to a point has to be more than 0.
- Measured angles run from 0° up to 360°, and typed or locked ones stay as they were given.

### Snapping
- One bad number in a pointer report refuses all of it.
- To the pointer, two points are the same place if they're within a thousandth of the reach, or within 2 µm. A click can't give a point in the same place as the last corner of a chain, any more than as its anchor. A typed point is only refused if it's exactly at one of those.
- The nearest end wins over the nearest key point if they're in the same place, so that a room closes on its corner.
- Where shapes touch, their one intersection is within 2 µm of both, so that rule 11 holds for a wall that ends there. If either stops short of that place, only an end can be an intersection, even if they've crossed by a hair. Two circles of one size never touch from inside.
- The intersection of an end with a shape that it's within 2 µm of is exactly at that end. If they also cross, both places compete. Exactly parallel segments, concentric arcs and dots have no intersections, and a segment with no length counts as a dot.

### Held points
- The angle step gives way, in helpers too, if with the step off the pointer would snap to a key point that isn't in the same place as the anchor. A click or a typed length then acts as with the step off, so the point isn't held. That goes for a clicked length or angle too.
- Under a lock, even one that's typed and not yet entered, a perpendicular's foot is a snap only if it's on the ray. Under an angle step with no lock, it has to be on one of the step's rays. A foot that's a micrometer or more to the side is passed over, and the other snaps decide.
- A held click meets a snap that's ahead of the anchor exactly, whatever the reach, if it's less than 10 µm from the ray for an endpoint, or 1 µm for any other key point or a grid point. The leg's length is then measured along the ray. A typed length never bends.
- If a held click doesn't meet its key point, it stops at the crossing in reach that's nearest to the pointer, among the shapes that this point is within 2 µm of. That needs edge snaps on. The key point still chooses an angle step's ray, and steers a typed length. It may be behind the anchor.
- Any other held point is where the snap or the pointer projects onto the ray. If the ray crosses the snapped edge within reach of there or of the pointer, it's that crossing.
- Where a held ray leaves an edge that it starts on is no crossing. The limit of 3 µm for touching isn't for a ray, which crosses a circle that it enters at all, and meets one that it passes less than half a micrometer outside.

### Commands and helpers
- Unless it's a helper, a command that finished inside another has its own group, and stays when that one is canceled.
- Once a repeating step has an answer, Enter with nothing typed finishes the command, even if the step has a default. A bad default is refused when it's used, and not when its tool is started.
- A badly described helper is a bad tool, even where starting a sound one would be refused.
- A handed point within 2 µm of the anchor is the same point for a length or an angle step too, before any limits are tried. The reach plays no part.
- A helper whose last step repeats hands over at Enter, so its clicks are never refused for their result.
- When the view proposes a refusal, it gives no result, even if it's just the handover that would be refused.
