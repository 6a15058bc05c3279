# Reviews

## 2027-01-09, second review, at 3d423a8
One new bug, in the time that holes take. No panic was seen. The code hasn't changed since the review below, so its bug is still open.

"W by H" is the box from (0, 0) to (W, H), and a rectangle is a right-angled outline of 4. The seed is 0 and the budget is the default, unless others are given.

### What was tried
All of it went through an optimized caller outside the project, with up to five requests running on four cores. It looked where the review below didn't, and relied on the package's own proved checks to judge the polygons.
- Long boxes against the same ones on end and against squares, with thousands of holes or spots, many features, or a million vertices with and without a clearance.
- Rare seeds: 14.7 million single attempts at 1,500 requests in boxes up to 60 by 60, some at the grid's corners, with negative and extreme seeds too. None panicked.
- 1,200 level-sized requests in eight boxes, on 10 seeds each. Whatever always worked in 640 by 480 also did in each larger box.
- 8,000 pairs of a request and a seed, on budgets of 1, 100 and the largest. A larger budget never changed a polygon, and neighboring seeds never gave the same one.
- Spots in the thinnest triangles of 1,000 seeds (a million took up to 9 s), in corridors just as wide as the clearance, and at the center of a star that's as crowded as README.md's table allows.

### Bug: many small holes in a wide box take minutes, where the same box on end takes seconds
**Input.** A plain rectangle with 10,000 small holes, and seed 0:

```stet
request = Request {
  outline: Shape { kind: :right_angled, vertices: 4 },
  holes: List.filled(10_000, Shape { kind: :convex, vertices: 4 }),
  bounds: Bounds.sized(10_000_000, 1_000),
}
```

**Right answer.** A polygon, in a few seconds at most. README.md says that 10,000 small holes "take about a second in a small outline", and that holes add time in proportion to their number times all the vertices. It doesn't say that the box matters. The same request takes 1.1 s in a square of the same area, and 2.6 s in 1,000 by 10,000,000.

**What it did.** It returned a polygon after 175 s, and after 190 s in another run. In the widest boxes, going from 2,500 holes to 5,000 takes 6 to 8 times as long, where README.md's rule gives 4.

| Box | Holes | Time | With width and height swapped |
|-|-:|-:|-:|
| 10,000,000 by 1,000 | 2,500 | 6 s | 0.4 s |
| | 5,000 | 40 s | 0.9 s |
| | 10,000 | 175 s | 2.6 s |
| 1,000,000 by 1,000 | 10,000 | 17 s | 1.3 s |
| | 20,000 | 65 s | 4 s |
| 1,000,000 by 100 | 5,000 | 37 s | 0.9 s |
| | 10,000 | stopped after 10 minutes | 9 s |
| 2,000,000,000 by 10,000 | 2,500 | 20 s | 0.5 s |
| | 5,000 | 132 s, and 138 s for seed 1 | 2.4 s |
| | 10,000 | stopped at 200 s | 9 s |

It isn't down to the kinds. With 10,000 holes in 2,000,000,000 by 10,000, all 64 mixes that were tried of outline, hole and clearance were still running at 20 s. In square boxes, none took more than about 6 s.

Memory grows too, whichever way up the box is. In 10,000 by 2,000,000,000, 20,000 holes of 4 take 1 GB, and in a square they take 26 MB. That may be related to the bug below.

### For the owner to decide
README.md or NOTES.md allows these, but each could hurt a user.
1. **Holes are stretched as much as the box is, so in a long level they're slivers.** With 20 convex holes of 4, a typical one is 66 by 51 in a rectangle in 640 by 480. In 64,000 by 480, it's 6,971 by 51. With 2,500 in 1,000,000 by 100, it's 9,555 by 1.
2. **A long box is given up on with far fewer holes than fit.** A rectangle in 20,000 by 20 with 1,000 convex holes of 4 runs out of attempts after 18 s, though one row of unit squares would do. A square of the same area takes 2,000 such holes in 0.1 s.
3. **Spots in a very large corridor, just as wide as the clearance, are given up on while there's room.** A rectangle in 2,000,000,000 by 1,000,000, at clearance 1,000,000, has room for 2,000, and runs out with 700 for 10 seeds in 10. The same request at a thousandth of the size gets 1,400 for all 10.

## 2027-01-09, at e7719d5
One bug, in the use of memory. No wrong polygon, spot or refusal was seen, and no panic.

"W by H" is the box from (0, 0) to (W, H), and the budget is the default unless one is given.

### What was tried
All of it went through an optimized caller outside the project.
- 200,000 random requests, with every kind, feature and mix of holes, clearance and spots, in boxes from 1 by 1 to the whole grid and at its corners. A separate exact checker judged 39,542 of the results by the rules in NOTES.md, and found no fault.
- 20,000 random requests in this build and the one before the last ticket. Only stars with spots differed, and no refusal did.
- 6,000 random requests of up to about 100,000 vertices, for time and memory, and about 2,000 level-sized requests on 20 seeds each, for giving up.
- README.md's capacities (20 seeds each), most of its times, a million vertices as an outline and as a hole, the largest clearance and budget, and the gallery on 300 seeds.

### Bug: a large star-shaped hole takes gigabytes, growing with the square of its vertices
**Input.** A plain rectangle with one hole, and seed 0:

```stet
request = Request {
  outline: Shape { kind: :right_angled, vertices: 4 },
  holes: [Shape { kind: :star, vertices: 100_000 }],
  bounds: Bounds.sized(2_000_000_000, 10_000),
}
```

**Right answer.** A polygon, in about a second and under 100 MB. README.md gives about 2 s and 400 MB for a million vertices, and says only that holes add time, in proportion to their number times all the vertices. There's one hole here. The same star as the outline takes 0.1 s and 28 MB, and a general hole of 100,000 in its place takes 0.4 s and 99 MB.

**What it did.** It passed 14 GB after 27 s with no answer, and I stopped it. Running out of memory ends the caller's program, so a caller who limits the count by README.md's figures isn't safe. It happens in square boxes too:

| Box | Vertices in the hole | Peak memory | Time |
|-|-:|-:|-:|
| 2,000,000,000 by 10,000 | 10,000 | 0.3 GB | 0.3 s |
| | 20,000 | 1.2 GB | 1.2 s |
| | 40,000 | 4.7 GB | 5 s |
| | 100,000 | over 14 GB | stopped at 27 s |
| 2,000,000,000 by 2,000,000,000 | 100,000 | 0.7 GB | 0.9 s |
| | 200,000 | 2.6 GB | 4 s |
| | 300,000 | 5.5 GB | 11 s |
| | 1,000,000 | over 12 GB | stopped at 25 s |
| 10,000 by 10,000 | 100,000 | 0.7 GB | 1.1 s |

Other seeds, other kinds of outline and a clearance change the amount, but a hole of 200,000 or 300,000 took over 400 MB in each that was tried. In the large square, a hole of a million of any other kind takes under 420 MB. A right-angled hole of 100,000 in the long box takes 436 MB, which may be a milder case of this.

### For the owner to decide
These aren't bugs, since README.md or NOTES.md allows them, but each could hurt a user.
1. **With holes, the player almost never sees the whole room from the first spot.** That view was the ticket's aim. Take a star of 24 in 640 by 480, with clearance 16 and 10 spots. One convex hole of 4 hides some corner of the outline for 297 seeds in 300, and 7 of the 24 on average. Four such holes do for all 300, and hide 14.
2. **One spot can make a star with holes run out of attempts, and the failure usually names a hole.** A star of 12 with two convex holes of 4, in 640 by 480 at clearance 80, runs out for 14 seeds in 300 with no spots. With one spot it does for 145, well above the 15% that NOTES.md gives for two holes of no stated shape. Only one of those 145 failures names the spots. A star of 24 with four such holes, clearance 16 and one spot runs out for 42% of seeds on a budget of 1, and 6.5% on a budget of 3. It never does with no spots.
3. **Needles near the allowed limit are given up on, however large the box.** A general shape of 24 with 12 needles ran out for every seed tried, from 640 by 480 to 2,000,000,000 each way. In the largest of those, a budget of 10,000 met it for 3 seeds in 10, while 10 needles always worked on the default. README.md's advice to try a larger box doesn't help here.
4. **A hopeless hole can take minutes to fail.** A rectangle in 1,012 by 421 at clearance 5, with one general hole of 11,828 vertices, 1,393 of them nearly collinear, gave up after 158 s (seed 0).
