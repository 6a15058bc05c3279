# Notes

## Open questions
None.

## Rules that must always hold
1. No outline crosses or touches itself.
2. Every hole is strictly inside the shape, and apart from every other hole.
3. I get exactly the number of vertices that I asked for, on every outline, and they're all in my box.
4. I get the kind of shape, and the awkward features, that I asked for.
5. The area and the count of inward corners are exact.
6. A request that isn't met within its attempt budget says so. I never get a lesser shape in its place.
7. The same request and seed give me the same polygon, and the same spots.
8. I'm never told that my box is too small for a shape that fits in it.
9. No corner is closer than my clearance to a wall that doesn't end at it.
10. I get exactly the spots that I asked for, each in the solid part, half my clearance or more from every wall and my clearance or more from the others.
11. In a star, my first spot is its center.
12. The memory that my request takes grows in proportion to its vertices and spots, whatever its holes and its box.
13. Making my box long, either way up, doesn't turn seconds of placing holes into minutes.

Rules 1 to 8 hold with a clearance and spots too.

## Other rules
- An inward corner of a hole is a dent in the hole's own shape, so a convex hole has none.
- A shape lies within its box, and needn't fill it.
- A star's center is a grid point strictly inside it, so a star needs a box of at least 2 by 2.
- A kind describes one outline, so a hole may block the view from a star's center. It may cover the center too, unless that's a spot.
- A star or a general shape may come out convex by chance.
- A ring may start at any of its vertices, including a collinear one.
- One attempt draws a new outline and tries to place every hole in it, and then the spots. `OutOfAttempts` names the part where the last attempt got stuck.
- A caller doesn't choose a hole's size or place. Holes shrink as there are more of them, and each is drawn in an upright box that's clear of all other edges, by the clearance if there is one.
- A longer box doesn't make a hole larger than a lone hole would be in a square that's as broad, unless it needs the room.
- A box whose minimum is above its maximum, a budget below 1, or a negative clearance or count of spots is the caller's mistake, and panics where it's built.
- A seed's polygon may change from one version of the package to the next.
