// Slow, obvious versions of the package's rules, which call none of its code.
import big { Integer }
import ../core/geometry { Point }

pub fn points_of(pairs: [(Int, Int)]) -> List<Point> { pairs.map(((x, y)) => Point { x, y }) }

pub fn cross(origin: Point, a: Point, b: Point) -> i128 {
  i128(a.x - origin.x) * i128(b.y - origin.y) - i128(b.x - origin.x) * i128(a.y - origin.y)
}

pub fn dot(origin: Point, a: Point, b: Point) -> i128 {
  i128(a.x - origin.x) * i128(b.x - origin.x) + i128(a.y - origin.y) * i128(b.y - origin.y)
}

pub fn lies_on(point: Point, a: Point, b: Point) -> Bool {
  cross(point, a, b) == 0 and dot(point, a, b) <= 0
}

// Segments meet if an end of one lies on the other, or each has its ends on both sides of the
// other.
pub fn segments_meet(a: Point, b: Point, c: Point, d: Point) -> Bool {
  lies_on(a, c, d)
    or lies_on(b, c, d)
    or lies_on(c, a, b)
    or lies_on(d, a, b)
    or (are_opposite(cross(a, b, c), cross(a, b, d))
      and are_opposite(cross(c, d, a), cross(c, d, b)))
}

fn are_opposite(a: i128, b: i128) -> Bool { a < 0 < b or b < 0 < a }

// Says whether a point that isn't on a simple ring is inside it. It counts crossings of a ray
// that's tilted too little to pass through any other grid point.
pub fn is_inside(point: Point, ring: [Point]) -> Bool {
  run: i128 = 1 << 40
  var is_odd = false
  for i, a in ring {
    b = ring[(i + 1) % ring.size]
    side_a = run * i128(a.y - point.y) - i128(a.x - point.x)
    side_b = run * i128(b.y - point.y) - i128(b.x - point.x)
    if are_opposite(side_a, side_b) and (cross(point, a, b) > 0) == (side_b > 0) {
      is_odd = not is_odd
    }
  }

  is_odd
}

// Adds up the trapezoids under the edges. It's positive for a counterclockwise ring.
pub fn twice_area(ring: [Point]) -> i128 {
  var total: i128 = 0
  for i, a in ring {
    b = ring[(i + 1) % ring.size]
    total += i128(a.x - b.x) * i128(a.y + b.y)
  }

  total
}

// Says whether any two edges meet, apart from neighbors in one ring.
pub fn has_contact(rings: [List<Point>]) -> Bool {
  for r, one in rings {
    for s, other in rings[..r + 1] {
      for i, a in one {
        b = one[(i + 1) % one.size]
        for j, c in other {
          if r == s and (j >= i - 1 or (j == 0 and i == one.size - 1)) { continue }
          if segments_meet(a, b, c, other[(j + 1) % other.size]) { return true }
        }
      }
    }
  }

  false
}

// The line of sight to each vertex starts inside, and meets no edge but the vertex's own two.
pub fn sees_every_vertex(center: Point, ring: [Point]) -> Bool {
  for i, a in ring {
    b = ring[(i + 1) % ring.size]
    if lies_on(center, a, b) { return false }
    if ring.any(point => point != a and point != b and segments_meet(center, point, a, b)) {
      return false
    }
  }

  is_inside(center, ring)
}

// Says whether a point is nearer than `halves` / 2 to the segment from a to b. It works out the
// segment's nearest point as a fraction.
pub fn is_nearer(point: Point, a: Point, b: Point, halves: Int) -> Bool {
  whole = if a == b { 1 } else { dot(a, b, b) }
  share = dot(a, b, point).clamp(0, whole)
  x = whole * i128(a.x - point.x) + share * i128(b.x - a.x)
  y = whole * i128(a.y - point.y) + share * i128(b.y - a.y)
  limit = whole * i128(halves)
  if 2 * x.abs() >= limit or 2 * y.abs() >= limit { return false }
  square(2 * x).add(square(2 * y)).compare(square(limit)) < 0
}

fn square(n: i128) -> Integer { Integer.from_i128(n).pow(2) }

// Returns the straight runs from each vertex that turns to the next one.
pub fn walls(ring: [Point]) -> List<(Point, Point)> {
  var corners = List<Point>()
  for i, at in ring {
    before = ring[(i + ring.size - 1) % ring.size]
    if cross(at, before, ring[(i + 1) % ring.size]) != 0 { corners.push(at) }
  }

  List.filled_by(corners.size, i => (corners[i], corners[(i + 1) % corners.size]))
}

// Says whether any corner is nearer than the clearance to a wall that doesn't end at it.
pub fn has_narrow_gap(rings: [List<Point>], clearance: Int) -> Bool {
  all_walls = rings.flat_map(ring => walls(ring))
  all_walls.any(((corner, _)) => {
    all_walls.any(
      ((a, b)) => corner != a and corner != b and is_nearer(corner, a, b, 2 * clearance)
    )
  })
}

// Says whether a point is strictly inside the first ring, strictly outside the others, and half the
// clearance from every edge.
pub fn can_stand(point: Point, rings: [List<Point>], clearance: Int) -> Bool {
  for r, ring in rings {
    for i, a in ring {
      b = ring[(i + 1) % ring.size]
      if lies_on(point, a, b) or is_nearer(point, a, b, clearance) { return false }
    }

    if is_inside(point, ring) != (r == 0) { return false }
  }

  true
}

pub fn can_both_stand(one: Point, other: Point, clearance: Int) -> Bool {
  one != other and dot(one, other, other) >= i128(clearance) * i128(clearance)
}
