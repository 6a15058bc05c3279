// A ring is a list of points, each joined to the next, and the last to the first. These functions
// measure one, and don't assume that it's simple.
part corner_lemmas, rings_lemmas

import ./geometry { Point, Segment, are_apart, cross, straddling_segments_meet, turn }

// A vertex and its two neighbors.
pub data Corner { before: Point, at: Point, after: Point }

pub fn next_index(ring: [Point], index: Int) -> Int {
  require 0 <= index < ring.size
  claim result == (index + 1) % ring.size

  if index + 1 == ring.size { 0 } else { index + 1 }
}

// Returns the edge that leaves a vertex.
pub fn edge(ring: [Point], index: Int) -> Segment {
  require 0 <= index < ring.size

  Segment { from: ring[index], to: ring[next_index(ring, index)] }
}

// Returns the edge that leaves each vertex.
pub fn edges(ring: [Point]) -> List<Segment> {
  List.filled_by(ring.size, index => edge(ring, index))
}

pub fn corner(ring: [Point], index: Int) -> Corner {
  require 0 <= index < ring.size
  claim result == corner_at(ring, index)

  before = ring[if index == 0 { ring.size - 1 } else { index - 1 }]
  Corner { before, at: ring[index], after: ring[next_index(ring, index)] }
}

// This is positive for a left turn, and negative for a right turn.
pub fn Corner.bend(self) -> i128 {
  claim result == cross(@before, @at, @after)

  turn(@before, @at, @after)
}

// This is positive if the path carries on forward, zero at a right angle, and negative if it turns
// back.
pub fn Corner.advance(self) -> i128 {
  claim result == -dot_of_arms(self)

  i128(@at.x - @before.x) * i128(@after.x - @at.x)
    + i128(@at.y - @before.y) * i128(@after.y - @at.y)
}

pub fn Corner.is_straight(self) -> Bool {
  claim result == lies_between(self)

  proof between_by_direction(self)
  @bend() == 0 and @advance() > 0
}

pub fn Corner.is_nearly_straight(self) -> Bool {
  claim result == is_nearly_collinear(self)

  @is_hairline() and @advance() > 0
}

pub fn Corner.is_needle(self) -> Bool {
  claim result == is_needle_tip(self)

  @is_hairline() and @advance() < 0
}

// The edges are within a slope of 1 in 10 of being parallel, and no grid point is closer than this
// vertex to the line through its neighbors, without being on it.
fn Corner.is_hairline(self) -> Bool {
  claim result == (barely_misses(self) and 10 * miss(self) <= dot_of_arms(self).abs())

  proof least_miss_is_gcd(self)
  bend = @bend().abs()
  bend != 0
    and 10 * bend <= @advance().abs()
    and bend == (@after.x - @before.x).abs().gcd((@after.y - @before.y).abs())
}

pub fn count_corners(ring: [Point], matches: pure fn(Corner) -> Bool) -> Size {
  claim result == range_list(0, ring.size).count(i => matches(corner_at(ring, i)))

  var count = 0
  for index in 0..ring.size {
    // The prover can find this by itself, but takes a long time.
    invariant count == range_list(0, index).count(i => matches(corner_at(ring, i)))

    if matches(corner(ring, index)) { count += 1 }
  }

  count
}

// Returns twice the area, which is always a whole number. It's positive if the ring runs
// counterclockwise.
pub fn twice_signed_area(ring: [Point]) -> i128 {
  claim result == shoelace(ring)

  var total: i128 = 0
  for index in 0..ring.size {
    total += turn(Point { x: 0, y: 0 }, ring[index], ring[next_index(ring, index)])
  }

  total
}

// Says whether a ray from the point toward greater x crosses the edge. An edge includes its lower
// end and not its upper one, so a ray through a vertex is counted properly.
pub fn ray_crosses(point: Point, edge: Segment) -> Bool {
  claim result == ray_hits(point, edge.from, edge.to)

  proof ray_hits_by_side(point, edge.from, edge.to)
  if edge.from.y <= point.y < edge.to.y { return turn(edge.from, edge.to, point) > 0 }
  edge.to.y <= point.y < edge.from.y and turn(edge.from, edge.to, point) < 0
}

// Says whether a point that isn't on the ring is inside it.
pub fn encloses(ring: [Point], point: Point) -> Bool {
  claim result == is_inside(point, ring)

  var crossings = 0
  for index in 0..ring.size {
    if ray_crosses(point, edge(ring, index)) { crossings += 1 }
  }

  crossings % 2 == 1
}

pub spec fn corner_at(ring: [Point], index: Int) -> Corner {
  require 0 <= index < ring.size

  Corner {
    before: ring[(index + ring.size - 1) % ring.size],
    at: ring[index],
    after: ring[(index + 1) % ring.size],
  }
}

// This is positive where the ring turns left.
pub spec fn turn_at(ring: [Point], index: Int) -> Int {
  require 0 <= index < ring.size

  Corner { before, at, after } = corner_at(ring, index)
  cross(before, at, after)
}

// The vertex is on the segment that joins its neighbors, and isn't one of them.
pub spec fn lies_between(vertex: Corner) -> Bool {
  opaque
  Corner { before, at, after } = vertex
  cross(before, after, at) == 0
    and at != before
    and at != after
    and min(before.x, after.x) <= at.x <= max(before.x, after.x)
    and min(before.y, after.y) <= at.y <= max(before.y, after.y)
}

// The tangent of a corner's angle is `miss` over `dot_of_arms`, and 1/10 is that of 5.7 degrees.
pub spec fn is_nearly_collinear(vertex: Corner) -> Bool {
  opaque
  barely_misses(vertex) and 10 * miss(vertex) <= -dot_of_arms(vertex)
}

pub spec fn is_needle_tip(vertex: Corner) -> Bool {
  opaque
  barely_misses(vertex) and 10 * miss(vertex) <= dot_of_arms(vertex)
}

// The dot product of the vectors from the vertex to its neighbors.
spec fn dot_of_arms(vertex: Corner) -> Int {
  Corner { before, at, after } = vertex
  (before.x - at.x) * (after.x - at.x) + (before.y - at.y) * (after.y - at.y)
}

// A point of the endless grid.
spec data GridPoint { x: Int, y: Int }

// How far a point is from the line through a and b, times the distance from a to b.
spec fn distance_from_line(point: GridPoint, a: Point, b: Point) -> Int {
  ((b.x - a.x) * (point.y - a.y) - (b.y - a.y) * (point.x - a.x)).abs()
}

spec fn miss(vertex: Corner) -> Int {
  distance_from_line(GridPoint { x: vertex.at.x, y: vertex.at.y }, vertex.before, vertex.after)
}

// The vertex is off the line through its neighbors, and no grid point that's off it is closer.
spec fn barely_misses(vertex: Corner) -> Bool {
  opaque
  miss(vertex) > 0 and every point: GridPoint {
    not (0 < distance_from_line(point, vertex.before, vertex.after) < miss(vertex))
  }
}

pub spec fn shoelace(ring: [Point]) -> Int {
  range_list(0, ring.size)
    .sum(i => ring[i].x * ring[(i + 1) % ring.size].y - ring[(i + 1) % ring.size].x * ring[i].y)
}

// The place that's s/q of the way along an edge.
spec data Place { s: Int, q: Int }

// This place on the edge from a to b is level with the point, and has a greater x. It's below the
// edge's upper end.
spec fn ray_hits_at(point: Point, a: Point, b: Point, place: Place) -> Bool {
  Place { s, q } = place
  x = (q - s) * a.x + s * b.x
  y = (q - s) * a.y + s * b.y
  q > 0 and 0 <= s <= q and y == q * point.y and x > q * point.x and y < q * max(a.y, b.y)
}

// The ray and the edge have a point in common, other than the edge's upper end.
pub spec fn ray_hits(point: Point, a: Point, b: Point) -> Bool {
  opaque
  any place: Place { ray_hits_at(point, a, b, place) }
}

// How many of the ring's first few edges the ray hits.
pub spec fn hits(point: Point, ring: [Point], edges: Int) -> Int {
  require 0 <= edges <= ring.size

  range_list(0, edges).count(i => ray_hits(point, ring[i], ring[(i + 1) % ring.size]))
}

// The even-odd rule.
pub spec fn is_inside(point: Point, ring: [Point]) -> Bool {
  opaque
  hits(point, ring, ring.size) % 2 == 1
}

// No edge of one ring has a point in common with an edge of the other.
pub spec fn rings_are_apart(one: [Point], other: [Point]) -> Bool {
  every i in 0..one.size {
    every j in 0..other.size {
      are_apart(
        Segment { from: one[i], to: one[(i + 1) % one.size] },
        Segment { from: other[j], to: other[(j + 1) % other.size] },
      )
    }
  }
}
