# Reviews
## 2027-01-08, at 8b387be
Two small bugs, both seen through the C++ wrapper. Nothing lost an answer, rounded what was typed or crashed.

### What I tried
- 120,000 generated texts, most with a slash, in all three units, by a click, by Enter and as a default. The three always agreed. Lengths and angles matched a reader that uses exact fractions, and all that the build before divisions accepted kept its value.
- 40,000 scenes built around a known point, at the origin and at Lambert-93 coordinates: crossing segments and arcs, free and held legs run up to a wall, the junctions that they make, and tangents.
- 200,000 random calls under ASan and UBSan, with nested helpers, bad bytes, NaN, and numbers at the edge of the drawing.
- Options with accents and slashes, double clicks, README's example, its timings, and the gaps that README.md and NOTES.md name.

### Bugs
**1. Shapes that touch at a slant often have no intersection.**
- Input: start a tool that asks for a point, with all snaps on. Report the pointer at (876025, 500000), with a reach of 30000 and these shapes, all in micrometers. They're an 8 m wall at 30°, and a column that touches it 1 m along.
  - `segment(0, {0, 0}, {6928203.23027551, 4000000})`
  - `arc(1, {816025.4037844387, 586602.5403784438}, 100000)`
- Right answer: an intersection at about (866025, 500000). NOTES.md says that shapes that only touch have one, and that a line less than half a micrometer outside a circle touches it. As reported, this line is less than a millionth of a micrometer from it.
- What it did: an edge snap at (873525, 504330), which is 8.7 mm from where they touch. The same column has its intersection 2 m along the wall.
- With radii from 0.1 to 5 m at all angles, there was none for 14% of lines that touch a circle, and 11% of circles that touch each other. For another 47% of each, it was over 0.1 mm from the touching point.

**2. The view says that Enter won't finish a command, and then it does.**
- Input: start a tool with one length step whose default is `1/4`, as in the ticket's case 7. Call `view()`, and then `enter()` with nothing typed.
- Right answer: `can_finish` is true. prompter.h calls it "Whether Enter with nothing typed would finish the command", and README.md called that proved.
- What it did: `can_finish` was false, and Enter finished the command and returned its group, with 0.25 m. So an editor that enables its Finish button by this flag leaves it off. It's the same for a point followed by a length with a default, and for a helper whose last step has one.

### For the owner to decide
Each of these follows README.md or NOTES.md, but could hurt a user. Positions are in meters, and the reach is 15 cm.

1. **Many everyday divisions are refused.** `10/3`, `7,35/9` and `100°/3` are all `too_precise`, though the ticket asks for equal bays. Even halving fails for any odd number of micrometers: Longueur from `0;0` to `4,19;3` gives `5,153261 m`, and adding `/2` is refused. This is NOTES.md's open question.
2. **A snap can turn a typed length, even backward.** With a 1 m grid, the anchor at (0.3, 0) and the pointer to its east at (0.48, 0), `4` proposes (-3.7, 0). With the anchor at the origin, the pointer at (3, 0) and a dot at (3, 0.1), `4` goes at 1.9°. The preview is right, but the view marks no snap to explain it.
3. **A held wall can miss the wall that it's snapped to.** Enter `0;0` and `<0`, and click at (4.9, 0), exactly where the ray meets a wall from (4, -0.9) to (6, 1.1). That wall's midpoint wins, so the point is (5, 0), 10 cm past it, and its source still names that wall.
4. **A double click can add a stray wall.** In Mur, enter `0;0`, move to (3, 0), type `4,2` and click twice. There's a second wall, from (4.2, 0) back to (3, 0). Under a lock or an angle step, it runs sideways to the pointer. Only empty walls are prevented.
5. **A number can choose an option that's another number.** Between `120` and `90`, typing `12` chooses `120`, since it's a unique start.
6. **`1.500` and `1,500` are both one and a half,** with no warning for someone who meant 1500.
7. **A typed lock that isn't entered clashes with a helper.** With `<30` in the field, Longueur's result replaces it, so the wall follows the pointer. After Équerre, the view shows its lock of 90°, but a click goes at 30°.
8. **The end of a very flat arc is a little off:** 7 µm at a radius of 1 km, which is more than the 2 µm that a junction allows.
9. **A crowded view can stall.** With 5,000 lines through one point in reach, each view takes 1 s, and with 10,000 it takes 4 s. That's about 15 times README's figure for as much hatching.

## 2027-01-08, second review, at 1545a6b
One new bug, seen through the C++ wrapper in a release build. The code hasn't changed since the review above, so its two bugs are still open.

### What I tried
- 300,000 scenes with round measurements, which make exact ties, against a separate model of snapping and held legs. They mixed dots, segments, arcs, grids, locks, angle steps and kinds of snap. Apart from the bug below and ties between two rays, the points agreed to about 0.2 mm, and all but a few to 5 µm.
- The same scenes mirrored, turned, moved to Lambert-93 coordinates, reported twice, and reported backward. Only one point moved, where two walls were equally near.
- One random session of 100,000 calls on four threads at once, on a 64 KB stack, in each rounding mode, and with floating-point traps on. The answers were always the same. Memory didn't grow over 3,000,000 calls.
- Helpers and measuring under an angle step, double clicks on a grid and in a helper, walls that overlap or branch, and the small editor with nested walls, undo and bad lines.

### Bugs
**1. A held wall can miss the far side of a round wall by several centimeters.**
- Input: start a chain of walls, with all snaps on, and enter `0;0` and `<0`. Report the pointer at (7950000, -80000), with a reach of 150000 and `arc(0, {6000000, 1500000}, 2500000)`, all in micrometers. Click. The ray crosses that circle at 4 m and at 8 m.
- Right answer: (8 m, 0). NOTES.md says that a held point is where the ray crosses the snapped edge, if that's within reach, and this ray doesn't start on the circle. Starting from `0,001;0` or `-0,001;0` does give (8 m, 0).
- What it did: (7.942416 m, 0), by an edge snap on that circle, with no warning. The wall ends 5.8 cm short and has no intersection with the circle, which breaks rule 11 too. With the pointer at (8050000, 80000), it ends 5.5 cm past.
- It's the same under an angle step of 90°, and a clicked length to the circle's lower half is 7.942416 m. In each case that I saw, the far crossing was just twice as far away as the near one. That's rare, but round measurements give it: 13 of the 300,000 scenes had it, and the worst was 14.6 cm off.

### For the owner to decide
Each of these follows README.md or NOTES.md, but could hurt a user. Positions are in meters, and the reach is 15 cm.

1. **An angle step changes what's measured.** With a step of 90°, click a room's corners at (0, 0) and (4, 3). The view marks the second corner as snapped, but Mesure gives 4 m and not 5 m, and Milieu gives (2, 0) and not (2, 1.5). That's a trap in an editor that leaves the step on while walls are drawn.
2. **A click on a curved wall's end can land beside it.** A wall runs from (0, 0) to (6.92820323, 4). An arc around (0.23205081, 3.59807621), of radius 3, from 300° through 90°, leaves it along its tangent. A click at (1.75, 1) snaps to an intersection 1.4 mm from the arc's end, which only rounding made, so the gap is too small to see. With radii from 0.5 to 10 m at all angles, 24% of clicks near such an end missed it, by up to 4 mm.
3. **Shapes that run along each other at a slant can have an intersection.** On that same wall, an opening runs from (2.59807621, 1.5) to (3.46410162, 2). A click at (2.8, 1.6) snaps to an intersection 20 cm into the opening, where there's nothing to see. Along an axis, there's none.
4. **A double click adds a stray wall in two more ways,** with nothing typed and no lock. With a 1 m grid, enter `0;0` and click twice at (2.7, 0.1). The first click goes to (3, 0), and the second snaps to the new wall and runs 30 cm back along it. And a double click on Longueur's last point draws a wall of the measured length toward that point.
