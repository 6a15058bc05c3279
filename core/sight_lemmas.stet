// Why a ring that goes steadily around a point, just once, hides nothing from it.
//
// Each edge covers a fan of directions. Every direction is covered once in each lap, so two points
// that lie the same way are on the same edge. That edge doesn't point at the center, so they're the
// same point. A clockwise ring is mirrored, so that the lemmas only need one way round.
part of sight

spec fn goes_around(center: Point, ring: [Point], index: Int, is_clockwise: Bool) -> Bool {
  require 0 <= index < ring.size

  side = cross(center, ring[index], ring[(index + 1) % ring.size])
  if is_clockwise { side < 0 } else { side > 0 }
}

spec fn is_one_lap(center: Point, ring: [Point], is_clockwise: Bool) -> Bool {
  ring.size > 0
    and hits(center, ring, ring.size) == 1
    and every i in 0..ring.size { goes_around(center, ring, i, is_clockwise) }
}

proof fn one_lap_hides_nothing(center: Point, ring: [Point], is_clockwise: Bool) {
  require is_one_lap(center, ring, is_clockwise)
  claim sees_all(center, ring)

  prove every view: View { not is_blocked(center, ring, view) } by {
    view_is_clear(center, ring, is_clockwise, view)
  }
}

proof fn view_is_clear(center: Point, ring: [Point], is_clockwise: Bool, view: View) {
  require is_one_lap(center, ring, is_clockwise)
  claim not is_blocked(center, ring, view)

  if is_blocked(center, ring, view) {
    View { q, k, m, .. } = view
    target = off_the_end(view.target, q, center, ring)
    obstacle = off_the_end(view.obstacle, q, center, ring)
    far = mirrored(offset_of(target, q, center, ring), is_clockwise)
    near = mirrored(offset_of(obstacle, q, center, ring), is_clockwise)
    place_is_in_its_fan(center, ring, is_clockwise, target, q)
    place_is_in_its_fan(center, ring, is_clockwise, obstacle, q)
    farther_is_in_same_fan(fan_of(center, ring, obstacle.edge, is_clockwise), near, far, k, m)
    one_fan_covers(center, ring, is_clockwise, far, target.edge, obstacle.edge)
  }
}

// The end of an edge is also the start of the next.
spec fn off_the_end(place: Place, q: Int, center: Point, ring: [Point]) -> Place {
  opaque

  require is_on_ring(place, q, ring)
  claim is_on_ring(result, q, ring) and result.s < q
  claim offset_of(result, q, center, ring) == offset_of(place, q, center, ring)

  if place.s < q { place } else { Place { edge: (place.edge + 1) % ring.size, s: 0 } }
}

spec fn mirrored(offset: Offset, is_clockwise: Bool) -> Offset {
  if is_clockwise { Offset { x: -offset.x, y: offset.y } } else { offset }
}

spec fn toward(point: Point, center: Point, is_clockwise: Bool) -> Offset {
  mirrored(Offset { x: point.x - center.x, y: point.y - center.y }, is_clockwise)
}

// The directions from `first` up to, but not including, `last`.
spec data Fan { first: Offset, last: Offset }

spec fn fan_of(center: Point, ring: [Point], index: Int, is_clockwise: Bool) -> Fan {
  require 0 <= index < ring.size

  Fan {
    first: toward(ring[index], center, is_clockwise),
    last: toward(ring[(index + 1) % ring.size], center, is_clockwise),
  }
}

spec fn sweep(a: Offset, b: Offset) -> Int { a.x * b.y - a.y * b.x }

spec fn covers(fan: Fan, way: Offset) -> Bool {
  opaque
  sweep(fan.first, way) >= 0 and sweep(way, fan.last) > 0
}

// This is the same all along the fan's edge, and grows with the distance from the center.
spec fn depth(fan: Fan, way: Offset) -> Int {
  opaque
  sweep(fan.first, way) + sweep(way, fan.last)
}

proof fn place_is_in_its_fan(
  center: Point,
  ring: [Point],
  is_clockwise: Bool,
  place: Place,
  q: Int,
) {
  require is_on_ring(place, q, ring),
    place.s < q,
    goes_around(center, ring, place.edge, is_clockwise)

  spec fan = fan_of(center, ring, place.edge, is_clockwise)
  spec way = mirrored(offset_of(place, q, center, ring), is_clockwise)
  claim covers(fan, way) and depth(fan, way) == q * sweep(fan.first, fan.last)

  prove sweep(fan.first, fan.last) > 0
  prove sweep(fan.first, way) == place.s * sweep(fan.first, fan.last)

  // The rest of the fan isn't empty, since the place isn't at the edge's end.
  prove sweep(way, fan.last) == (q - place.s) * sweep(fan.first, fan.last)
}

proof fn farther_is_in_same_fan(fan: Fan, near: Offset, far: Offset, k: Int, m: Int) {
  require covers(fan, near), 0 <= k < m, m * near.x == k * far.x, m * near.y == k * far.y
  claim covers(fan, far) and depth(fan, far) > depth(fan, near)

  prove m * sweep(fan.first, near) == k * sweep(fan.first, far)
  prove m * sweep(near, fan.last) == k * sweep(far, fan.last)
}

proof fn one_fan_covers(
  center: Point,
  ring: [Point],
  is_clockwise: Bool,
  way: Offset,
  one: Int,
  other: Int,
) {
  require is_one_lap(center, ring, is_clockwise), 0 <= one < ring.size, 0 <= other < ring.size
  require covers(fan_of(center, ring, one, is_clockwise), way)
  require covers(fan_of(center, ring, other, is_clockwise), way)
  claim one == other

  covers_follow_laps(center, ring, is_clockwise, way, ring.size)
}

// How many of the ring's first few edges cover a direction.
spec fn times_covered(
  center: Point,
  ring: [Point],
  is_clockwise: Bool,
  way: Offset,
  edges: Int,
) -> Int {
  require 0 <= edges <= ring.size
  decreases edges
  claim result >= 0
  claim every i in 0..edges {
    if covers(fan_of(center, ring, i, is_clockwise), way) {
      result >= 1 and every j in 0..i {
        if covers(fan_of(center, ring, j, is_clockwise), way) { result >= 2 }
      }
    }
  }

  if edges == 0 { return 0 }
  times_covered(center, ring, is_clockwise, way, edges - 1)
    + Int(covers(fan_of(center, ring, edges - 1, is_clockwise), way))
}

proof fn covers_follow_laps(
  center: Point,
  ring: [Point],
  is_clockwise: Bool,
  way: Offset,
  edges: Int,
) {
  require is_one_lap(center, ring, is_clockwise), 0 <= edges <= ring.size, way.x != 0 or way.y != 0
  claim times_covered(center, ring, is_clockwise, way, edges) - hits(center, ring, edges)
    == lead(toward(ring[edges % ring.size], center, is_clockwise), way, is_clockwise)
      - lead(toward(ring[0], center, is_clockwise), way, is_clockwise)
  decreases edges

  if edges > 0 {
    covers_follow_laps(center, ring, is_clockwise, way, edges - 1)
    edge_changes_lead(center, ring, is_clockwise, way, edges - 1)
  }
}

// At a vertex, how far the count of covers is ahead of the count of laps, up to a constant. In a
// mirrored ring, laps are counted half a turn later.
spec fn lead(vertex: Offset, way: Offset, is_clockwise: Bool) -> Int {
  opaque
  Int(precedes(way, vertex)) + Int(is_clockwise and vertex.y > 0)
}

proof fn edge_changes_lead(
  center: Point,
  ring: [Point],
  is_clockwise: Bool,
  way: Offset,
  index: Int,
) {
  require 0 <= index < ring.size,
    goes_around(center, ring, index, is_clockwise),
    way.x != 0 or way.y != 0

  spec fan = fan_of(center, ring, index, is_clockwise)
  spec a = ring[index]
  spec b = ring[(index + 1) % ring.size]
  claim Int(covers(fan, way)) - Int(ray_hits(center, a, b))
    == lead(fan.last, way, is_clockwise) - lead(fan.first, way, is_clockwise)

  ray_hits_by_side(center, a, b)
  prove cross(a, b, center) == cross(center, a, b)
  covers_by_order(fan, way)
}

// Orders directions counterclockwise, with that of the x axis last.
spec fn precedes(a: Offset, b: Offset) -> Bool {
  opaque
  if is_upper(a) != is_upper(b) { is_upper(a) } else { sweep(a, b) > 0 }
}

spec fn is_upper(way: Offset) -> Bool { way.y > 0 or (way.y == 0 and way.x < 0) }

proof fn covers_by_order(fan: Fan, way: Offset) {
  require sweep(fan.first, fan.last) > 0, way.x != 0 or way.y != 0
  claim Int(covers(fan, way))
    == Int(precedes(way, fan.last))
      - Int(precedes(way, fan.first))
      + Int(fan.first.y <= 0 < fan.last.y)

  Fan { first, last } = fan

  // Any direction is a weighted sum of the fan's two sides.
  prove sweep(first, last) * way.y == sweep(first, way) * last.y + sweep(way, last) * first.y
  prove sweep(first, last) * way.x == sweep(first, way) * last.x + sweep(way, last) * first.x
}
