// What a caller can ask for.
import ./geometry { Bounds }
import ./failures

pub type Kind =
  | convex        // It has no inward corner.
  | star          // All of it can be seen from a grid point that's strictly inside it.
  | right_angled  // Every edge is level or upright.
  | general       // It's any simple polygon.

// Describes one outline.
pub data Shape {
  kind: Kind,

  // How many vertices it has in all, including those of the features below.
  vertices: Int,

  // Exactly this many vertices lie on the straight line between their neighbors.
  collinear: Size = 0,

  // At least this many vertices miss that line by as little as the grid allows, and bend by less
  // than 6 degrees. It isn't for right-angled shapes.
  nearly_collinear: Size = 0,

  // At least this many vertices miss that line by as little as the grid allows, and turn back to
  // within 6 degrees, making a spike or a crack. It's only for general shapes.
  needles: Size = 0,
}

// Returns the shape as it is before its features are added.
pub fn without_features(shape: Shape) -> Shape {
  Shape { kind: shape.kind, vertices: shape.vertices - feature_count(shape) }
}

pub fn feature_count(shape: Shape) -> Int {
  shape.collinear + shape.nearly_collinear + shape.needles
}

pub type Attempts = Int where it >= 1
pub type Clearance = Int where it >= 0
pub type SpotCount = Int where it >= 0

pub data Request {
  outline: Shape,

  // Every vertex is in this box, or on its border.
  bounds: Bounds,

  // The holes to cut. Each has its own vertex count, on top of the outline's.
  holes: List<Shape> = [],

  // How many times to start afresh before giving up.
  attempts: Attempts = 100,

  // Every corner is at least this far from every wall that doesn't end at it. A corner is a vertex
  // that turns, and a wall runs from one corner to the next.
  clearance: Clearance = 0,

  // How many places to stand to find in the solid part. Each is at least half the clearance from
  // every wall, and the whole clearance from the others.
  spots: SpotCount = 0,
}
