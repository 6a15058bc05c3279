// Draws a star-shaped ring, by sorting random points by their angle around a center.
import random { Rng }
import ../core/geometry { Bounds, Point, turn }
import ../core/polygon { Drawing }
import ../core/rings
import ./scatter
import ./vectors { Vector }

// How many times to replace the points that turned out to be unusable.
const rounds = 60

// Returns a counterclockwise ring with no straight corner, or none if this try didn't find one.
pub fn draw(corners: Size, bounds: Bounds, edit rng: Rng) -> Drawing? {
  require corners >= 3, bounds.width() >= 2, bounds.height() >= 2

  center = Point {
    x: near_middle(bounds.min_x, bounds.max_x, edit rng),
    y: near_middle(bounds.min_y, bounds.max_y, edit rng),
  }

  // Points keep out of a core around the center, so that a star has a body as well as spikes. A
  // crowded box needs those points too.
  core = if bounds.point_count() >= 8 * i128(corners) { 0.15 + 0.55 * rng.float() } else { 0.0 }

  var ring = List<Point>()
  for _ in 0..rounds {
    // Two points in the same direction would hide each other from the center.
    var directions = Set.of(ring.map(point => vectors.between(center, point).direction()))
    for _ in 0..4 * corners {
      if ring.size == corners { break }
      point = scatter.random_point(bounds, edit rng)
      ray = vectors.between(center, point)
      if ray.is_zero() or is_in_core(ray, core, bounds) or directions.has(ray.direction()) {
        continue
      }

      directions.add(ray.direction())
      ring.push(point)
    }

    if ring.size < corners { return none }
    ring.sort_with(
      (a, b) => vectors.has_smaller_angle(vectors.between(center, a), vectors.between(center, b))
    )
    ring = usable_points(ring, center)
    if ring.size == corners { return Drawing { points: ring, center } }
  }

  none
}

// Returns a coordinate from the middle quarter of a range, and never one of its ends.
fn near_middle(low: Int, high: Int, edit rng: Rng) -> Int {
  margin = max(1, (high - low) * 3 / 8)
  rng.between(low + margin, high - margin)
}

// The core is an ellipse, whose size is a share of the box's.
fn is_in_core(ray: Vector, core: F64, bounds: Bounds) -> Bool {
  x = 2.0 * F64(ray.x) / F64(bounds.width())
  y = 2.0 * F64(ray.y) / F64(bounds.height())
  x * x + y * y < core * core
}

// Drops straight corners, and the start of any edge that leaves the center outside the ring.
fn usable_points(ring: [Point], center: Point) -> List<Point> {
  var usable = List<Point>()
  for index in 0..ring.size {
    corner = rings.corner(ring, index)
    if corner.bend() != 0 and turn(corner.at, corner.after, center) > 0 { usable.push(corner.at) }
  }

  usable
}
