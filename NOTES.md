# Notes

## Open questions
- **Does the vertex count include the holes?** It's taken to be for one outline, and each hole has a count of its own. Collinear corners are part of the count, and aren't added to it.
- **Must a shape fill its bounding box?** It's taken to lie within the box, whose border it may touch.
- **What is an inward corner of a hole?** It's taken to be a dent in the hole's own shape, so a convex hole has none.
- **Which awkward features are wanted?** The spec names only holes and collinear corners, as examples. Nearly collinear corners and needles were added, since those are what break floating-point code.
- **Should the cap on vertices be smaller?** The spec gives none, so only more than 2^44 in all are refused, which no memory could hold. A smaller count that's too much for the machine, at about 400 bytes a vertex, still ends the program. A cap in the `Request` would make that a failure that a caller can catch.
- **Should `Impossible` be only for shapes that can't exist?** It's taken to cover features that the package can't add, too. A star or a convex shape with a needle exists, as does a shape whose corners are mostly nearly collinear, but they're refused. So is a sliver triangle such as (0, 0), (10, 1), (21, 2), which geometry code is often tested on.
- **Should more hopeless requests be refused at once?** Only simple limits are tested first, and any other request gets its whole budget. No general shape with more than four turns fits a box that's one step wide, yet asking for 2,000 takes 6 s to fail.
- **Do many holes have to be quick in a very large outline?** They're taken not to, since placing and checking each hole costs time in proportion to the whole polygon. README.md has the figures.

## Rules that must always hold
1. No outline crosses or touches itself.
2. Every hole is strictly inside the shape, and apart from every other hole.
3. I get exactly the number of vertices that I asked for, on every outline, and they're all in my box.
4. I get the kind of shape, and the awkward features, that I asked for.
5. The area and the count of inward corners are exact.
6. A request that isn't met within its attempt budget says so. I never get a lesser shape in its place.
7. The same request and seed give me the same polygon.
8. I'm never told that my box is too small for a shape that fits in it.

## Other rules
- A star's center is a grid point strictly inside it, so a star needs a box of at least 2 by 2.
- A kind describes one outline, so a hole may cover a star's center or block the view from it.
- A star or a general shape may come out convex by chance.
- A ring may start at any of its vertices, including a collinear one.
- One attempt draws a new outline and tries to place every hole in it. `OutOfAttempts` names the part where the last attempt got stuck.
- A caller doesn't choose a hole's size or place. Holes shrink as there are more of them, and each is drawn in an upright box that's clear of all other edges.
- A box whose minimum is above its maximum, or a budget below 1, is the caller's mistake, and panics where it's built.
- A seed's polygon may change from one version of the package to the next.
