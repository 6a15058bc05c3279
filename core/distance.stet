// Says exactly whether a point is far enough from another, or from a wall.
part distance_lemmas

import big { Integer }
import ./geometry { Point, Segment, cross, turn }

// A least distance, counted in half steps so that half of a clearance needs no rounding. The
// largest is twice the width of the grid.
pub data Gap { halves: Int } where 0 <= halves <= 1 << 34

pub fn whole(steps: Int) -> Gap { Gap { halves: 2 * steps } }
pub fn half_of(steps: Int) -> Gap { Gap { halves: steps } }

pub fn Gap.fits_between(self, a: Point, b: Point) -> Bool {
  claim result == are_spaced(a, b, @halves)

  4 * reach(a, b, b) >= i128(@halves) * i128(@halves)
}

// Says whether the wall's nearest point is at least this far from the point.
pub fn Gap.fits_beside(self, point: Point, wall: Segment) -> Bool {
  claim result == is_away_from(point, wall, @halves)

  proof nearest_point_decides(point, wall, @halves)
  along = reach(wall.from, wall.to, point)
  length_squared = reach(wall.from, wall.to, wall.to)
  if along <= 0 { return @fits_between(point, wall.from) }
  if along >= length_squared { return @fits_between(point, wall.to) }
  is_at_least(
    2 * turn(wall.from, wall.to, point).abs(),
    i128(@halves) * i128(@halves),
    length_squared,
  )
}

// Says whether a point is more than this far to the left of an endless line. It's quick, but may
// say no for a point that's up to half as far again.
pub fn Gap.surely_fits_left_of(self, line: Segment, point: Point) -> Bool {
  claim result == is_far_left(point, line, @halves)

  length = (line.to.x - line.from.x).abs() + (line.to.y - line.from.y).abs()
  2 * turn(line.from, line.to, point) > i128(@halves) * i128(length)
}

// Returns the dot product of the vectors from an origin to two points.
fn reach(origin: Point, a: Point, b: Point) -> i128 {
  claim result == dot(origin, a, b)

  i128(a.x - origin.x) * i128(b.x - origin.x) + i128(a.y - origin.y) * i128(b.y - origin.y)
}

// Says whether root² >= a * b. Across the whole grid, those don't fit in an i128.
fn is_at_least(root: i128, a: i128, b: i128) -> Bool {
  require root >= 0, a >= 0, b >= 0
  claim result == (root * root >= a * b)

  if max(root, max(a, b)) <= Int.max_value() { return root * root >= a * b }
  square = Integer.from_i128(root).mul(Integer.from_i128(root))
  square.compare(Integer.from_i128(a).mul(Integer.from_i128(b))) >= 0
}

// The points are at least `halves` / 2 apart.
pub spec fn are_spaced(a: Point, b: Point, halves: Int) -> Bool {
  4 * ((a.x - b.x) * (a.x - b.x) + (a.y - b.y) * (a.y - b.y)) >= halves * halves
}

// The place that's s/q of the way along a wall. Its nearest point to a grid point is such a place.
spec data Place { s: Int, q: Int }

// The square of q times the distance from the point to a place.
spec fn squared_distance(point: Point, wall: Segment, place: Place) -> Int {
  Place { s, q } = place
  x = (q - s) * wall.from.x + s * wall.to.x - q * point.x
  y = (q - s) * wall.from.y + s * wall.to.y - q * point.y
  x * x + y * y
}

spec fn is_nearer(point: Point, wall: Segment, place: Place, halves: Int) -> Bool {
  Place { s, q } = place
  q > 0 and 0 <= s <= q and 4 * squared_distance(point, wall, place) < q * q * halves * halves
}

// No place on the wall is nearer to the point than `halves` / 2.
pub spec fn is_away_from(point: Point, wall: Segment, halves: Int) -> Bool {
  opaque
  every place: Place { not is_nearer(point, wall, place, halves) }
}
