# Notes

## Rules that must always hold
1. No outline crosses or touches itself, and every hole is strictly inside the shape and apart from every other hole.
2. Every outline is of the kind that I asked for, with the awkward features and exactly the number of vertices that I asked for, and they're all in my box.
3. The area and the count of inward corners are exact.
4. No corner is closer than my clearance to a wall that doesn't end at it.
5. I get exactly the spots that I asked for, each in the solid part, half my clearance or more from every wall and my clearance or more from the others. In a star, the first is its center.
6. A request that isn't met within its attempt budget says so. I never get a lesser shape in its place.
7. I'm never told that my box is too small for a shape that fits in it.
8. The same request and seed give me the same polygon, and the same spots.
9. The memory that my request takes grows in proportion to its vertices and spots, whatever its holes and its box.
10. Making my box long, either way up, doesn't turn seconds of placing holes into minutes.

## Other rules
- A shape needn't fill its box.
- A star or a general shape may come out convex by chance.
- A ring may start at any of its vertices, including a collinear one.
- An inward corner of a hole is a dent in the hole's own shape, so a convex hole has none.
- A hole may cover a star's center, unless that's a spot.
- A caller doesn't choose a hole's size or place. Each is drawn in an upright box that's clear of all other edges, by the clearance if there is one. A longer box doesn't make a hole larger than a lone hole would be in a square that's as broad, unless it needs the room.
- If a request is impossible in several ways, the outline is named first, then the first such hole, and then the spots.
- A box whose minimum is above its maximum, a budget below 1, or a negative clearance or count of spots is the caller's mistake, and panics where it's built.
- A seed's polygon may change from one version of the package to the next.
