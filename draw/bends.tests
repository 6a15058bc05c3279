import random
import ../tests/plain
import ../tests/samples { Between }
import ./scatter

// The ring is bent again and again, so that it ends up crowded.
test "a bend is made just when the ring would be simple and keep its clearance" (
  is_star: Bool,
  clearance: Between<1, 12>,
  seed: Int,
) {
  bounds = Bounds.sized(90, 70)
  middle = Point { x: 40, y: 30 }
  kind = if is_star { Kind.star } else { Kind.general }
  center: Point? = if is_star { middle } else { none }
  var ring = plain.points_of([(5, 5), (85, 10), (35, 65)]), rng = random.new(seed)
  for _ in 0..6 {
    var work = Bending.new(Drawing { points: ring, center }, kind, bounds, clearance, 2 * ring.size)
    for _ in 0..40 {
      index = rng.below(ring.size)
      if work.is_bent(index) { continue }

      point = scatter.random_point(bounds, edit rng)
      var bent = work.points()
      bent.insert(1 + (bent.find(ring[index]) else panic("it's kept")), point)
      is_allowed = plain.walls(bent).size == bent.size
        and Set.of(bent).size == bent.size
        and not plain.has_contact([bent])
        and not plain.has_narrow_gap([bent], clearance)
        and (not is_star or plain.walls(bent).all(((a, b)) => plain.cross(a, b, middle) > 0))
      expect work.bend(index, point) == is_allowed
    }

    ring = work.points()
  }
}
