// Picks random points, and puts them in a first order for untangling.
import random { Rng }
import ../core/geometry { Bounds, Point }
import ./vectors { Vector }

// Up to this many points are joined in a wholly random order.
const group_size = 40

pub fn random_point(bounds: Bounds, edit rng: Rng) -> Point {
  Point { x: rng.between(bounds.min_x, bounds.max_x), y: rng.between(bounds.min_y, bounds.max_y) }
}

pub fn distinct_points(count: Size, bounds: Bounds, edit rng: Rng) -> Set<Point> {
  require count <= bounds.point_count()

  var points = Set<Point>()
  while points.size < count { points.add(random_point(bounds, edit rng)) }
  points
}

// Orders points as a loop that's random within each small group, and visits the groups much as a
// Hilbert curve would. Its crossings are then local, so untangling it is fast at any size.
pub fn order_as_loop(edit points: [Point], edit rng: Rng) {
  if points.size <= group_size { return rng.shuffle(edit points) }

  right = Vector { x: 1, y: 0 }
  up = Vector { x: 0, y: 1 }
  middle = split(edit points, right, edit rng)
  order_as_path(edit points[..middle], up, right.opposite(), edit rng)
  order_as_path(edit points[middle..], up.opposite(), right, edit rng)
}

// The path starts and ends on the side where `across` is least, and gets further `along`.
fn order_as_path(edit points: [Point], along: Vector, across: Vector, edit rng: Rng) {
  decreases points.size

  if points.size <= group_size { return rng.shuffle(edit points) }

  if extent(points, along) > extent(points, across) * 3 / 2 {
    middle = split(edit points, along, edit rng)

    // allow(deep-input): No part has more than about two thirds of the points.
    order_as_path(edit points[..middle], along, across, edit rng)
    order_as_path(edit points[middle..], along, across, edit rng)
    return
  }

  // Go out through half of the near part, along the far part, and back through the other half.
  near = split(edit points, across, edit rng)
  out = split(edit points[..near], along, edit rng)
  points[out..].reverse()
  back = points.size - (near - out)
  order_as_path(edit points[..out], across, along, edit rng)
  order_as_path(edit points[out..back], along, across, edit rng)
  order_as_path(edit points[back..], across.opposite(), along.opposite(), edit rng)
}

// Sorts points along an axis, and returns a place near the middle. It's uneven, so that the groups
// don't show as a grid.
fn split(edit points: [Point], axis: Vector, edit rng: Rng) -> Int {
  claim points.size / 3 <= result <= points.size * 2 / 3

  points.sort_by_int(point => position(point, axis))
  rng.between(points.size / 3, points.size * 2 / 3)
}

fn extent(points: [Point], axis: Vector) -> Int {
  var low = position(points[0], axis), high = low
  for point in points {
    low = min(low, position(point, axis))
    high = max(high, position(point, axis))
  }

  high - low
}

fn position(point: Point, axis: Vector) -> Int { point.x * axis.x + point.y * axis.y }
