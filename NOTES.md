# Notes
## Open questions
None.

## What must always hold
1. What I type beats any snap, lock or pointer position, and is kept exactly. If it can't be kept, it's refused, and never rounded.
2. A comma is always a decimal comma: `3,5` is never the point (3, 5).
3. A division is read in the same way wherever a length or an angle can be typed, by a click and by Enter.
4. A refused answer costs me nothing that I've already entered.
5. A command that I interrupt comes back as I left it, apart from what a helper hands to it. A helper hands over exactly its result, once, or leaves every waiting command as it was. It never changes an earlier answer.
6. Canceling makes no edit, and finishing makes exactly one undo group, with all of that command's answers and no others. That holds however many helpers I use, since a helper makes no group of its own.
7. The view says that I can finish exactly when Enter with nothing typed would finish the running command.
8. A point that a lock or an angle step holds is never 10 µm or more to the side of its ray. A held click that snaps to a corner nearer to the ray than that ends exactly on that corner.
9. A held point that's said to be snapped to a perpendicular is at that perpendicular's foot, on the shape. A held click that snaps to an edge ends on it, if its ray crosses it within reach.
10. Unless I lock an angle, clicking two corners measures between those corners.
11. A wall that I ended on another by a snap has an intersection with it there, unless they run along each other. A curved wall is an exception: its end has the same limit of 2 µm, and the rounding of its report can leave it further short than that.

## Other rules
- A tool that only measures returns one group, with its answers and no edits. The editor may leave it off its undo stack.
- Unless it's a helper, a command that finished inside another has its own group, and stays when that one is canceled.
- `1.500` is one and a half. No thousands separator is accepted, so `1 500` and `1.500,5` are refused.
- A snap may give a typed length its direction: `4,2` goes exactly 4.2 m along the line that the preview shows. Typing an angle too leaves the snap no part.
- A typed length is exact in the point's `leg`. The point itself is rounded, and is within a micrometer of that far away, or two if the leg is over 100,000 km.
- Coordinates reach a million kilometers from the origin. Text that's finer than a micrometer or a millionth of a degree is refused. The editor's doubles are rounded to those.
- A quotient has to be a whole number of micrometers, or of millionths of a degree, or it's refused as too precise. That comes before a step's limits.
- A divisor may start with zeros. A bad one is unreadable, even if the measurement before it is too fine or too large.
- The measurement before a slash may be of any size, so long as its quotient is in range.
- Text that can't be used stops a click too, and stays in the field to be corrected.
- To the pointer, two points are the same place if they're within a thousandth of the reach, or within 2 µm.
- A click can't give a point in the same place as its anchor, or as the last corner of a chain, so a double click makes no empty wall. A typed point is only refused if it's exactly there, and a typed distance to a point has to be more than 0.
- Of the snaps in reach, the nearest key point wins, then the nearest edge, and then the grid, which has no limit of reach. But the nearest end wins if it's in the same place as that key point, so that a room closes on its corner.
- Where shapes touch, their one intersection is within 2 µm of both, so that rule 11 holds for a wall that ends there. If either stops short of that place, only an end can be an intersection, even if they've crossed by a hair. Two circles of one size never touch from inside.
- A held ray isn't a shape, and the limit of 3 µm isn't for it. It crosses a circle that it enters at all, and meets one that it passes less than half a micrometer outside.
- An end of a segment or an arc that's within 2 µm of another is an intersection of the two, exactly at that end. If they also cross, both places compete. Exactly parallel segments, concentric arcs and dots have no intersections, and a segment with no length counts as a dot.
- What open commands have placed can be snapped to, though it isn't in the model yet.
- A lock is a ray, so a pointer behind the anchor is refused. It lasts for one answer, and beats the angle step.
- In a tool that makes no edits, helpers included, the angle step gives way to a key point, which is any snap but an edge or the grid. If, with the step off, the pointer would snap to one that isn't in the same place as the anchor, a click or a typed length acts as with the step off, so the point isn't held. That goes for a clicked length or angle too. A lock always holds.
- Under a lock, even one that's typed and not yet entered, a perpendicular's foot is a snap only if it's on the ray. Under an angle step with no lock, it has to be on one of the step's rays. A foot that's a micrometer or more to the side is passed over, and the other snaps decide.
- Under a lock or an angle step, an endpoint snap is met exactly if it's ahead of the anchor and less than 10 µm from the ray, whatever the reach. For any other key point or a grid point, the limit is 1 µm. The leg keeps the held angle, and its length is measured along the ray. A typed length never bends.
- If a held click doesn't meet its key point, and the ray crosses a shape that this point is within 2 µm of, within reach of the pointer, the click ends at the crossing that's nearest to the pointer. That's an edge snap on that shape, so it needs edge snaps on. Leaving an edge that the ray starts on is no crossing. The key point still chooses an angle step's ray, and steers a typed length. It may be behind the anchor, but a click on the anchor itself is still refused.
- Any other held point is where the snap or the pointer projects onto the ray. If the ray crosses the snapped edge within reach of there or of the pointer, it's that crossing, unless that's just where the ray leaves an edge that it starts on.
- A click answers a length or an angle by measuring from the anchor. Measured angles run from 0° up to 360°, and typed or locked ones stay as they were given.
- An option can be typed in full or by a start that's unique, in any case.
- Once a repeating step has an answer, Enter with nothing typed finishes the command, even if the step has a default. A bad default is refused when it's used, and not when its tool is started.
- For every kind of step, a default that's blank, as typed text would be, counts as no default. The view still has the step as the editor described it.
- Taking back an answer clears the entry field and the lock.
- One bad number in a pointer report refuses all of it, and leaves no pointer.
- A badly described helper is a bad tool, even where starting a sound one would be refused.
- A handed point within 2 µm of the anchor is the same point for a length or an angle step too, before any limits are tried. The reach plays no part.
- A lock that's typed and not yet entered is the field's text. So a handed length replaces it, and it beats a handed angle.
- A helper whose last step repeats hands over at Enter, so its clicks are never refused for their result. While that Enter would be refused, the view says that it can't finish.
- When the view proposes a refusal, it gives no result, even if it's just the handover that would be refused.
