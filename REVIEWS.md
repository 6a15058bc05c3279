# Reviews

## 2027-01-09, at e7719d5
One bug, in the use of memory. No wrong polygon, spot or refusal was seen, and no panic.

"W by H" is the box from (0, 0) to (W, H), and the budget is the default unless one is given.

### What was tried
All of it went through an optimized caller outside the project.
- 200,000 random requests, with every kind, feature and mix of holes, clearance and spots, in boxes from 1 by 1 to the whole grid and at its corners. A separate exact checker judged 39,542 of the results by the rules in NOTES.md, and found no fault.
- 20,000 random requests in this build and the one before the last ticket. Only stars with spots differed, and no refusal did.
- 6,000 random requests of up to about 100,000 vertices, for time and memory, and about 2,000 level-sized requests on 20 seeds each, for giving up.
- README.md's capacities (20 seeds each), most of its times, a million vertices as an outline and as a hole, the largest clearance and budget, and the gallery on 300 seeds.

### Bug: a large star-shaped hole takes gigabytes, growing with the square of its vertices
**Input.** A plain rectangle with one hole, and seed 0:

```stet
request = Request {
  outline: Shape { kind: :right_angled, vertices: 4 },
  holes: [Shape { kind: :star, vertices: 100_000 }],
  bounds: Bounds.sized(2_000_000_000, 10_000),
}
```

**Right answer.** A polygon, in about a second and under 100 MB. README.md gives about 2 s and 400 MB for a million vertices, and says only that holes add time, in proportion to their number times all the vertices. There's one hole here. The same star as the outline takes 0.1 s and 28 MB, and a general hole of 100,000 in its place takes 0.4 s and 99 MB.

**What it did.** It passed 14 GB after 27 s with no answer, and I stopped it. Running out of memory ends the caller's program, so a caller who limits the count by README.md's figures isn't safe. It happens in square boxes too:

| Box | Vertices in the hole | Peak memory | Time |
|-|-:|-:|-:|
| 2,000,000,000 by 10,000 | 10,000 | 0.3 GB | 0.3 s |
| | 20,000 | 1.2 GB | 1.2 s |
| | 40,000 | 4.7 GB | 5 s |
| | 100,000 | over 14 GB | stopped at 27 s |
| 2,000,000,000 by 2,000,000,000 | 100,000 | 0.7 GB | 0.9 s |
| | 200,000 | 2.6 GB | 4 s |
| | 300,000 | 5.5 GB | 11 s |
| | 1,000,000 | over 12 GB | stopped at 25 s |
| 10,000 by 10,000 | 100,000 | 0.7 GB | 1.1 s |

Other seeds, other kinds of outline and a clearance change the amount, but a hole of 200,000 or 300,000 took over 400 MB in each that was tried. In the large square, a hole of a million of any other kind takes under 420 MB. A right-angled hole of 100,000 in the long box takes 436 MB, which may be a milder case of this.

### For the owner to decide
These aren't bugs, since README.md or NOTES.md allows them, but each could hurt a user.
1. **With holes, the player almost never sees the whole room from the first spot.** That view was the ticket's aim. Take a star of 24 in 640 by 480, with clearance 16 and 10 spots. One convex hole of 4 hides some corner of the outline for 297 seeds in 300, and 7 of the 24 on average. Four such holes do for all 300, and hide 14.
2. **One spot can make a star with holes run out of attempts, and the failure usually names a hole.** A star of 12 with two convex holes of 4, in 640 by 480 at clearance 80, runs out for 14 seeds in 300 with no spots. With one spot it does for 145, well above the 15% that NOTES.md gives for two holes of no stated shape. Only one of those 145 failures names the spots. A star of 24 with four such holes, clearance 16 and one spot runs out for 42% of seeds on a budget of 1, and 6.5% on a budget of 3. It never does with no spots.
3. **Needles near the allowed limit are given up on, however large the box.** A general shape of 24 with 12 needles ran out for every seed tried, from 640 by 480 to 2,000,000,000 each way. In the largest of those, a budget of 10,000 met it for 3 seeds in 10, while 10 needles always worked on the default. README.md's advice to try a larger box doesn't help here.
4. **A hopeless hole can take minutes to fail.** A rectangle in 1,012 by 421 at clearance 5, with one general hole of 11,828 vertices, 1,393 of them nearly collinear, gave up after 158 s (seed 0).
