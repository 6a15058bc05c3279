// Points, boxes and segments on the integer grid, with exact tests that never round or overflow.
part geometry_lemmas

// The whole range of a 32-bit integer. A product of two differences then fits in an i128.
pub type Coordinate = Int where -2_147_483_648 <= it <= 2_147_483_647

pub data Point { x: Coordinate, y: Coordinate }

// A box, which includes its border.
pub data Bounds { min_x: Coordinate, min_y: Coordinate, max_x: Coordinate, max_y: Coordinate }
  where min_x <= max_x and min_y <= max_y

pub data Segment { from: Point, to: Point }

// Returns the box from (0, 0) to (width, height).
pub fn Bounds.sized(width: Coordinate, height: Coordinate) -> Bounds {
  require width >= 0, height >= 0

  Bounds { min_x: 0, min_y: 0, max_x: width, max_y: height }
}

pub fn Bounds.width(self) -> Int { @max_x - @min_x }
pub fn Bounds.height(self) -> Int { @max_y - @min_y }

pub fn Bounds.point_count(self) -> i128 { i128(@width() + 1) * i128(@height() + 1) }

pub fn Bounds.contains(self, point: Point) -> Bool {
  @min_x <= point.x <= @max_x and @min_y <= point.y <= @max_y
}

pub fn Bounds.overlaps(self, other: Bounds) -> Bool {
  @min_x <= other.max_x
    and other.min_x <= @max_x
    and @min_y <= other.max_y
    and other.min_y <= @max_y
}

// Returns twice the signed area of a triangle. It's positive if the path a, b, c turns left (with y
// pointing up), negative if it turns right, and zero if the points are in line.
pub fn turn(a: Point, b: Point, c: Point) -> i128 {
  claim result == cross(a, b, c)

  i128(b.x - a.x) * i128(c.y - a.y) - i128(b.y - a.y) * i128(c.x - a.x)
}

pub fn Segment.bounds(self) -> Bounds {
  Bounds {
    min_x: min(@from.x, @to.x),
    min_y: min(@from.y, @to.y),
    max_x: max(@from.x, @to.x),
    max_y: max(@from.y, @to.y),
  }
}

pub type Side = left | right | neither

// Says which side of this segment's endless line has all of the other segment. One that touches the
// line is on neither side.
pub fn Segment.side_of(self, other: Segment) -> Side {
  claim (result == :left) == is_left_of(other, self)
  claim (result == :right) == is_right_of(other, self)

  first = turn(@from, @to, other.from)
  second = turn(@from, @to, other.to)
  if first > 0 and second > 0 {
    :left
  } else if first < 0 and second < 0 {
    :right
  } else {
    :neither
  }
}

// Says whether two segments have any point in common, even an end.
pub fn Segment.meets(self, other: Segment) -> Bool {
  claim if not result { are_apart(self, other) and are_apart(other, self) }

  proof line_separates(self, self, other)
  proof line_separates(other, self, other)
  proof boxes_separate(self, other)
  @bounds().overlaps(other.bounds())
    and @side_of(other) == :neither
    and other.side_of(self) == :neither
}

pub spec fn cross(a: Point, b: Point, c: Point) -> Int {
  (b.x - a.x) * (c.y - a.y) - (b.y - a.y) * (c.x - a.x)
}

pub spec fn is_left_of(segment: Segment, line: Segment) -> Bool {
  cross(line.from, line.to, segment.from) > 0 and cross(line.from, line.to, segment.to) > 0
}

pub spec fn is_right_of(segment: Segment, line: Segment) -> Bool {
  cross(line.from, line.to, segment.from) < 0 and cross(line.from, line.to, segment.to) < 0
}

// A place on each of two segments: s/q of the way along the first, and t/q along the second. If
// segments with integer ends meet at all, they do so at such fractions.
spec data Places { s: Int, t: Int, q: Int }

spec fn meet_at(one: Segment, other: Segment, places: Places) -> Bool {
  Places { s, t, q } = places
  q > 0
    and 0 <= s <= q
    and 0 <= t <= q
    and (q - s) * one.from.x + s * one.to.x == (q - t) * other.from.x + t * other.to.x
    and (q - s) * one.from.y + s * one.to.y == (q - t) * other.from.y + t * other.to.y
}

// No point is on both segments.
pub spec fn are_apart(one: Segment, other: Segment) -> Bool {
  opaque
  every places: Places { not meet_at(one, other, places) }
}
