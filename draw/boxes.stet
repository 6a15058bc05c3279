// The plain geometry of upright boxes. As methods of Bounds, these would be in the public API.
import ../core/geometry { Bounds, Point, Segment }

pub fn box_at(point: Point) -> Bounds { Segment { from: point, to: point }.bounds() }

// Returns the length of a box's shorter side.
pub fn breadth(box: Bounds) -> Int { min(box.width(), box.height()) }

// Returns the box with each side moved out by `reach`, but not past the bounds that hold it.
pub fn grown(box: Bounds, reach: Int, bounds: Bounds) -> Bounds {
  Bounds {
    min_x: max(bounds.min_x, box.min_x - reach),
    min_y: max(bounds.min_y, box.min_y - reach),
    max_x: min(bounds.max_x, box.max_x + reach),
    max_y: min(bounds.max_y, box.max_y + reach),
  }
}

// Returns the smallest box that holds both.
pub fn union(one: Bounds, other: Bounds) -> Bounds {
  Bounds {
    min_x: min(one.min_x, other.min_x),
    min_y: min(one.min_y, other.min_y),
    max_x: max(one.max_x, other.max_x),
    max_y: max(one.max_y, other.max_y),
  }
}

pub fn box_corners(box: Bounds) -> [Point; 4] {
  [
    Point { x: box.min_x, y: box.min_y },
    Point { x: box.max_x, y: box.min_y },
    Point { x: box.max_x, y: box.max_y },
    Point { x: box.min_x, y: box.max_y },
  ]
}

pub fn nearest_in(box: Bounds, point: Point) -> Point {
  Point { x: point.x.clamp(box.min_x, box.max_x), y: point.y.clamp(box.min_y, box.max_y) }
}

// Halves a box along each axis where it has more than one point.
pub fn quarters(box: Bounds) -> List<Bounds> {
  var parts = List<Bounds>()
  for (min_y, max_y) in halves(box.min_y, box.max_y) {
    for (min_x, max_x) in halves(box.min_x, box.max_x) {
      parts.push(Bounds { min_x, min_y, max_x, max_y })
    }
  }

  parts
}

fn halves(low: Int, high: Int) -> List<(Int, Int)> {
  middle = low + (high - low) / 2
  if low == high { [(low, high)] } else { [(low, middle), (middle + 1, high)] }
}
