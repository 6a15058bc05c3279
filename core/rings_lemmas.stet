// Why one ray's crossings show where a whole ring lies.
part of rings

// The edge spans the point's height, and passes on the side of greater x.
spec fn passes_beside(point: Point, a: Point, b: Point) -> Bool {
  (a.y <= point.y < b.y and cross(a, b, point) > 0)
    or (b.y <= point.y < a.y and cross(a, b, point) < 0)
}

pub proof fn ray_hits_by_side(point: Point, a: Point, b: Point) {
  claim ray_hits(point, a, b) == passes_beside(point, a, b)

  if passes_beside(point, a, b) {
    prove ray_hits_at(point, a, b, Place { s: (point.y - a.y).abs(), q: (b.y - a.y).abs() })
  } else {
    prove every place: Place { not ray_hits_at(point, a, b, place) } by {
      hit_gives_side(point, a, b, place)
    }
  }
}

proof fn hit_gives_side(point: Point, a: Point, b: Point, place: Place) {
  claim if ray_hits_at(point, a, b, place) { passes_beside(point, a, b) }

  if ray_hits_at(point, a, b, place) {
    Place { s, q } = place
    ahead = (q - s) * a.x + s * b.x - q * point.x
    prove q * cross(a, b, point) == (b.y - a.y) * ahead
  }
}

// A ring that doesn't meet another has all of its vertices on the same side of it.
pub proof fn ring_is_on_one_side(ring: [Point], other: [Point]) {
  require rings_are_apart(ring, other)
  claim every point in ring { is_inside(point, other) == is_inside(ring[0], other) }

  prove every i in 0..ring.size { is_inside(ring[i], other) == is_inside(ring[0], other) } by {
    vertex_is_with_first(ring, other, i)
  }
}

proof fn vertex_is_with_first(ring: [Point], other: [Point], index: Int) {
  require rings_are_apart(ring, other), 0 <= index < ring.size
  claim is_inside(ring[index], other) == is_inside(ring[0], other)
  decreases index

  if index > 0 {
    vertex_is_with_first(ring, other, index - 1)
    ends_on_same_side(Segment { from: ring[index - 1], to: ring[index % ring.size] }, other)
  }
}

// A segment that meets no edge of a ring has both ends on the same side of it.
//
// The segment and the rays from its two ends fence off a strip. The ring enters that strip as often
// as it leaves, and can only do so across a ray. So the rays' crossings add up to an even number.
proof fn ends_on_same_side(path: Segment, ring: [Point]) {
  require every i in 0..ring.size {
    are_apart(path, Segment { from: ring[i], to: ring[(i + 1) % ring.size] })
  }

  claim is_inside(path.from, ring) == is_inside(path.to, ring)

  if ring.size > 0 { strip_is_tracked(path, ring, ring.size) }
}

// The point is between the rays from the path's ends.
spec fn is_in_strip(point: Point, path: Segment) -> Bool {
  side = cross(path.from, path.to, point)
  (path.from.y < point.y <= path.to.y and side < 0)
    or (path.to.y < point.y <= path.from.y and side > 0)
}

proof fn strip_is_tracked(path: Segment, ring: [Point], edges: Int) {
  require 0 <= edges <= ring.size, ring.size > 0
  require every i in 0..ring.size {
    are_apart(path, Segment { from: ring[i], to: ring[(i + 1) % ring.size] })
  }

  claim (hits(path.from, ring, edges) % 2 == hits(path.to, ring, edges) % 2)
    == (is_in_strip(ring[0], path) == is_in_strip(ring[edges % ring.size], path))
  decreases edges

  if edges > 0 {
    strip_is_tracked(path, ring, edges - 1)
    edge_enters_by_a_ray(path, Segment { from: ring[edges - 1], to: ring[edges % ring.size] })
  }
}

proof fn edge_enters_by_a_ray(path: Segment, other: Segment) {
  require are_apart(path, other)
  claim (ray_hits(path.from, other.from, other.to) == ray_hits(path.to, other.from, other.to))
    == (is_in_strip(other.from, path) == is_in_strip(other.to, path))

  Segment { from: p, to: q } = path
  Segment { from: a, to: b } = other
  ray_hits_by_side(p, a, b)
  ray_hits_by_side(q, a, b)  // Each end of the path has a ray.
  straddling_segments_meet(path, other)
  height_of_crossing(path, other, p.y)
  height_of_crossing(path, other, q.y)
}

// The place where two lines cross is equally far above a level, whichever line it's worked out
// from. Only the signs in that equation are claimed, since the rest would slow the proof that uses
// it.
proof fn height_of_crossing(one: Segment, other: Segment, level: Int) {
  claim may_cancel(
    product_sign(cross(other.from, other.to, one.to), one.from.y - level),
    product_sign(cross(other.from, other.to, one.from), level - one.to.y),
    product_sign(cross(one.from, one.to, other.to), other.from.y - level),
    product_sign(cross(one.from, one.to, other.from), level - other.to.y),
  )

  products_cancel(
    (cross(other.from, other.to, one.to), one.from.y - level),
    (cross(other.from, other.to, one.from), level - one.to.y),
    (cross(one.from, one.to, other.to), other.from.y - level),
    (cross(one.from, one.to, other.from), level - other.to.y),
  )
}

proof fn products_cancel(a: (Int, Int), b: (Int, Int), c: (Int, Int), d: (Int, Int)) {
  require a.0 * a.1 + b.0 * b.1 + c.0 * c.1 + d.0 * d.1 == 0
  claim may_cancel(
    product_sign(a.0, a.1),
    product_sign(b.0, b.1),
    product_sign(c.0, c.1),
    product_sign(d.0, d.1),
  )
}

spec fn product_sign(a: Int, b: Int) -> Int {
  if a == 0 or b == 0 { 0 } else if (a > 0) == (b > 0) { 1 } else { -1 }
}

// Numbers with these signs could add up to zero.
spec fn may_cancel(a: Int, b: Int, c: Int, d: Int) -> Bool {
  (a > 0 or b > 0 or c > 0 or d > 0) == (a < 0 or b < 0 or c < 0 or d < 0)
}
