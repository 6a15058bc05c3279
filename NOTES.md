# Notes

## Open questions
- **Does the vertex count include the holes?** It's taken to be for one outline, and each hole has a count of its own. Collinear corners are part of the count, and aren't added to it.
- **Must a shape fill its bounding box?** It's taken to lie within the box, whose border it may touch.
- **What is an inward corner of a hole?** It's taken to be a dent in the hole's own shape, so a convex hole has none.

## Rules that must always hold
1. No outline crosses or touches itself.
2. Every hole is strictly inside the shape, and apart from every other hole.
3. I get exactly the number of vertices that I asked for, on every outline, and they're all in my box.
4. I get the kind of shape, and the awkward features, that I asked for.
5. The area and the count of inward corners are exact.
6. A request that isn't met within its attempt budget says so. I never get a lesser shape in its place.
7. The same request and seed give me the same polygon.
