// Adds nearly collinear corners and needles to a ring.
//
// Both are made by bending an edge through one of the grid points that are closest to its line. A
// point beside the edge makes a nearly collinear corner, and one past its end makes a needle.
import random { Rng }
import ../core/geometry { Bounds, Coordinate, Point, Segment }
import ../core/polygon { Drawing }
import ../core/request { Shape }
import ../core/rings { Corner }
import ./bends { Bending }
import ./vectors { Vector }

const tries_per_edge = 6

type Feature = nearly_collinear | needle

// Returns the ring with the shape's nearly collinear corners and needles, or none if too few of its
// edges could take one. The ring may not have a straight corner.
pub fn add(
  drawing: Drawing,
  shape: Shape,
  bounds: Bounds,
  clearance: Int,
  edit rng: Rng,
) -> List<Point>? {
  if shape.needles == 0 and shape.nearly_collinear == 0 { return drawing.points }

  // Needles need more room, so they get the first choice of edges.
  var work = Bending.new(drawing, shape.kind, bounds, clearance, shape.vertices)
  if not bend_edges(edit work, :needle, shape.needles, edit rng) { return none }
  if not bend_edges(edit work, :nearly_collinear, shape.nearly_collinear, edit rng) { return none }
  work.points()
}

// Returns false if fewer than `count` edges could be bent.
fn bend_edges(edit work: Bending, feature: Feature, count: Size, edit rng: Rng) -> Bool {
  var indexes = List.filled_by(work.ring.size, index => index), left = count
  rng.shuffle(edit indexes)
  for index in indexes {
    if left == 0 { break }
    if not work.is_bent(index) and bend_edge(edit work, index, feature, edit rng) { left -= 1 }
  }

  left == 0
}

fn bend_edge(edit work: Bending, index: Int, feature: Feature, edit rng: Rng) -> Bool {
  edge = rings.edge(work.ring, index)
  for _ in 0..tries_per_edge {
    point = point_beside(edge, feature, edit rng) else continue
    corner = Corner { before: edge.from, at: point, after: edge.to }
    has_feature = match feature {
      :nearly_collinear => corner.is_nearly_straight()
      :needle => corner.is_needle()
    }

    if has_feature and work.bend(index, point) { return true }
  }

  false
}

// Picks one of the grid points that are closest to the edge's line, but not on it. Returns none if
// the one that it picked is off the end of the grid.
fn point_beside(edge: Segment, feature: Feature, edit rng: Rng) -> Point? {
  (start, end) = if rng.chance(0.5) { (edge.from, edge.to) } else { (edge.to, edge.from) }
  whole = vectors.between(start, end)
  step = whole.direction()
  steps = match feature {
    :nearly_collinear => rng.below(whole.grid_steps())
    :needle => whole.grid_steps() + rng.below(whole.grid_steps())
  }

  // The closest points on one side mirror those on the other, about the middle of a step.
  left = closest_on_left(step)
  aside = if rng.chance(0.5) { left } else { Vector { x: step.x - left.x, y: step.y - left.y } }
  Point {
    x: try Coordinate.of(start.x + steps * step.x + aside.x),
    y: try Coordinate.of(start.y + steps * step.y + aside.y),
  }
}

// Returns the vector to the closest grid point that's on the left of a step, and alongside it. This
// is the extended Euclidean algorithm.
fn closest_on_left(step: Vector) -> Vector {
  // Each of these has a cross product with the step, which shrinks until one is 1 and the other 0.
  var one = Vector { x: 1, y: 0 }, other = Vector { x: 0, y: 1 }
  while step.cross(other) != 0 {
    times = Int(step.cross(one) / step.cross(other))
    (one, other) = (other, Vector { x: one.x - times * other.x, y: one.y - times * other.y })
  }

  left = if step.cross(one) > 0 { one } else { one.opposite() }
  if step.dot(left) >= 0 { left } else { Vector { x: left.x + step.x, y: left.y + step.y } }
}
