// Why the exact tests on a ring agree with their definitions.
part of rings

// The edge spans the point's height, and passes on the side of greater x.
spec fn passes_beside(point: Point, a: Point, b: Point) -> Bool {
  (a.y <= point.y < b.y and cross(a, b, point) > 0)
    or (b.y <= point.y < a.y and cross(a, b, point) < 0)
}

proof fn ray_hits_by_side(point: Point, a: Point, b: Point) {
  claim ray_hits(point, a, b) == passes_beside(point, a, b)

  if passes_beside(point, a, b) {
    prove ray_hits_at(point, a, b, Place { s: (point.y - a.y).abs(), q: (b.y - a.y).abs() })
  } else {
    prove every place: Place { not ray_hits_at(point, a, b, place) } by {
      hit_gives_side(point, a, b, place)
    }
  }
}

proof fn hit_gives_side(point: Point, a: Point, b: Point, place: Place) {
  claim if ray_hits_at(point, a, b, place) { passes_beside(point, a, b) }

  if ray_hits_at(point, a, b, place) {
    Place { s, q } = place
    ahead = (q - s) * a.x + s * b.x - q * point.x
    prove q * cross(a, b, point) == (b.y - a.y) * ahead
    prove a.y <= point.y < b.y or b.y <= point.y < a.y
  }
}
