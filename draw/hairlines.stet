// Adds nearly collinear corners and needles to a ring.
//
// Both are made by bending an edge through one of the grid points that are closest to its line. A
// point beside the edge makes a nearly collinear corner, and one past its end makes a needle.
import random { Rng }
import ../core/geometry { Bounds, Coordinate, Point, Segment, turn }
import ../core/polygon { Drawing }
import ../core/request { Kind, Shape }
import ../core/rings { Corner }
import ./box_index { BoxIndex }
import ./vectors { Vector }

const tries_per_edge = 6

type Feature = nearly_collinear | needle

// What keeps a bent edge clear of the others. A star's edges each have a wedge of their own around
// its center, and only have to stay in it. They're too long for an index to tell apart.
type Clearance = wedges(Point) | edges(BoxIndex<Segment>)

type Work {
  ring: List<Point>,
  kind: Kind,
  bounds: Bounds,

  // For each edge of the ring, the point that it has been bent through.
  bends: List<Point?>,
  clearance: Clearance,
}

// Returns the ring with the shape's nearly collinear corners and needles, or none if too few of its
// edges could take one. The ring may not have a straight corner.
pub fn add(drawing: Drawing, shape: Shape, bounds: Bounds, edit rng: Rng) -> List<Point>? {
  ring = drawing.points
  if shape.needles == 0 and shape.nearly_collinear == 0 { return ring }

  var work = Work {
    ring,
    kind: shape.kind,
    bounds,
    bends: List<Point?>.filled(ring.size, none),
    clearance: if drawing.center is some(center) {
      :wedges(center)
    } else {
      :edges(box_index.of_edges(ring, bounds, shape.vertices))
    },
  }

  // Needles need more room, so they get the first choice of edges.
  if not work.bend_edges(:needle, shape.needles, edit rng) { return none }
  if not work.bend_edges(:nearly_collinear, shape.nearly_collinear, edit rng) { return none }

  var points = List<Point>()
  for index, point in ring {
    points.push(point)
    if work.bends[index] is some(bend) { points.push(bend) }
  }

  points
}

// Returns false if fewer than `count` edges could be bent.
fn Work.bend_edges(edit self, feature: Feature, count: Size, edit rng: Rng) -> Bool {
  var indexes = List.filled_by(@ring.size, index => index), left = count
  rng.shuffle(edit indexes)
  for index in indexes {
    if left == 0 { break }
    if @bends[index] is none and @bend_edge(index, feature, edit rng) { left -= 1 }
  }

  left == 0
}

fn Work.bend_edge(edit self, index: Int, feature: Feature, edit rng: Rng) -> Bool {
  edge = rings.edge(@ring, index)
  for _ in 0..tries_per_edge {
    point = point_beside(edge, feature, edit rng) else continue
    if not @can_bend(index, point, feature) { continue }

    @bends[index] = point
    if edit @clearance is :edges(edges) {
      edges.remove(edge.bounds(), edge)
      for half in [Segment { from: edge.from, to: point }, Segment { from: point, to: edge.to }] {
        edges.add(half.bounds(), half)
      }
    }

    return true
  }

  false
}

// Says whether the ring would have the feature, and still be simple, of its kind and in the box.
fn Work.can_bend(self, index: Int, point: Point, feature: Feature) -> Bool {
  Segment { from, to } = rings.edge(@ring, index)
  corner = Corner { before: from, at: point, after: to }
  has_feature = match feature {
    :nearly_collinear => corner.is_nearly_straight()
    :needle => corner.is_needle()
  }

  if not has_feature or not @bounds.contains(point) { return false }

  previous = (index + @ring.size - 1) % @ring.size
  next = rings.next_index(@ring, index)
  before = @bends[previous] else @ring[previous]
  after = @bends[next] else rings.edge(@ring, next).to
  bends = [turn(before, from, point), corner.bend(), turn(point, to, after)]
  if bends.any(bend => bend == 0 or (bend < 0 and @kind == :convex)) { return false }
  match @clearance {
    :wedges(center) => turn(from, point, center) > 0 and turn(point, to, center) > 0
    :edges(edges) => is_clear(edges, from, point) and is_clear(edges, to, point)
  }
}

// Says whether a new edge from a vertex of the ring would meet no edge but that vertex's own.
fn is_clear(edges: BoxIndex<Segment>, vertex: Point, point: Point) -> Bool {
  segment = Segment { from: vertex, to: point }
  edges.find(
    segment.bounds(),
    edge => edge.from != vertex and edge.to != vertex and edge.meets(segment),
  ) is none
}

// Picks one of the grid points that are closest to the edge's line, but not on it. Returns none if
// the one that it picked is off the end of the grid.
fn point_beside(edge: Segment, feature: Feature, edit rng: Rng) -> Point? {
  (start, end) = if rng.chance(0.5) { (edge.from, edge.to) } else { (edge.to, edge.from) }
  whole = vectors.between(start, end)
  step = whole.direction()
  steps = match feature {
    :nearly_collinear => rng.below(whole.grid_steps())
    :needle => whole.grid_steps() + rng.below(whole.grid_steps())
  }

  // The closest points on one side mirror those on the other, about the middle of a step.
  left = closest_on_left(step)
  aside = if rng.chance(0.5) { left } else { Vector { x: step.x - left.x, y: step.y - left.y } }
  Point {
    x: try Coordinate.of(start.x + steps * step.x + aside.x),
    y: try Coordinate.of(start.y + steps * step.y + aside.y),
  }
}

// Returns the vector to the closest grid point that's on the left of a step, and alongside it. This
// is the extended Euclidean algorithm.
fn closest_on_left(step: Vector) -> Vector {
  // Each of these has a cross product with the step, which shrinks until one is 1 and the other 0.
  var one = Vector { x: 1, y: 0 }, other = Vector { x: 0, y: 1 }
  while step.cross(other) != 0 {
    times = Int(step.cross(one) / step.cross(other))
    (one, other) = (other, Vector { x: one.x - times * other.x, y: one.y - times * other.y })
  }

  left = if step.cross(one) > 0 { one } else { one.opposite() }
  if step.dot(left) >= 0 { left } else { Vector { x: left.x + step.x, y: left.y + step.y } }
}
