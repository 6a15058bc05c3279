// Finds out whether all of a ring can be seen from one point.
part sight_lemmas

import ./geometry { Point, cross, turn }
import ./rings { hits, is_inside, ray_hits, ray_hits_by_side }

// A center sees everything if the ring goes around it just once, and never pauses or turns back.
pub fn can_see_all(center: Point, ring: [Point]) -> Bool {
  require ring.size >= 3
  claim if result { sees_all(center, ring) }

  is_clockwise = turn(center, ring[0], ring[1]) < 0
  var laps = 0
  for index in 0..ring.size {
    invariant every done in 0..index { goes_around(center, ring, done, is_clockwise) }
    invariant laps == hits(center, ring, index)

    edge = rings.edge(ring, index)
    side = turn(center, edge.from, edge.to)
    if side == 0 or (side < 0) != is_clockwise { return false }
    if rings.ray_crosses(center, edge) { laps += 1 }
  }

  if laps != 1 { return false }
  proof one_lap_hides_nothing(center, ring, is_clockwise)
  true
}

// The center is inside the ring, and the line of sight from it to any point of any edge meets no
// edge on the way.
pub spec fn sees_all(center: Point, ring: [Point]) -> Bool {
  opaque
  is_inside(center, ring) and every view: View { not is_blocked(center, ring, view) }
}

// The place that's s/q of the way along an edge.
spec data Place { edge: Int, s: Int }

// A line of sight to `target`, and an `obstacle` that may be k/m of the way along it.
spec data View { target: Place, obstacle: Place, q: Int, k: Int, m: Int }

spec data Offset { x: Int, y: Int }

spec fn is_on_ring(place: Place, q: Int, ring: [Point]) -> Bool {
  q > 0 and 0 <= place.edge < ring.size and 0 <= place.s <= q
}

// Returns q times the vector from the center to a place.
spec fn offset_of(place: Place, q: Int, center: Point, ring: [Point]) -> Offset {
  require is_on_ring(place, q, ring)

  a = ring[place.edge]
  b = ring[(place.edge + 1) % ring.size]
  Offset {
    x: (q - place.s) * (a.x - center.x) + place.s * (b.x - center.x),
    y: (q - place.s) * (a.y - center.y) + place.s * (b.y - center.y),
  }
}

// With k = 0, this also covers a center that's on the ring.
spec fn is_blocked(center: Point, ring: [Point], view: View) -> Bool {
  View { target, obstacle, q, k, m } = view
  if not is_on_ring(target, q, ring) or not is_on_ring(obstacle, q, ring) { return false }

  far = offset_of(target, q, center, ring)
  near = offset_of(obstacle, q, center, ring)
  0 <= k < m and m * near.x == k * far.x and m * near.y == k * far.y
}
