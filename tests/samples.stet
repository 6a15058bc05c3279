// The boxes, shapes and requests that the tests ask for. It isn't a .tests file, so that the
// scripts in test/ can import it too.
import polygons { Bounds, Kind, Request, Shape }

// A generated number, whose range is written where it's used.
pub type Between<least, most> = Int where least <= it <= most

// The least and the greatest coordinate.
pub const low = -2_147_483_648
pub const high = 2_147_483_647
pub const whole_grid = Bounds { min_x: low, min_y: low, max_x: high, max_y: high }

// About the longest that a box from (0, 0) can be.
pub const vast = 2_000_000_000
pub const vast_square = Bounds.sized(vast, vast)

pub fn strip(length: Int, across: Int, is_upright: Bool) -> Bounds {
  if is_upright { Bounds.sized(across, length) } else { Bounds.sized(length, across) }
}

pub fn convex(vertices: Int) -> Shape { Shape { kind: :convex, vertices } }
pub fn star(vertices: Int) -> Shape { Shape { kind: :star, vertices } }
pub fn right_angled(vertices: Int) -> Shape { Shape { kind: :right_angled, vertices } }
pub fn general(vertices: Int) -> Shape { Shape { kind: :general, vertices } }

pub const rectangle = right_angled(4)
pub const small_hole = convex(4)

// A generated shape, as its kind and its pairs of vertices. Every kind can have an even number.
pub type Sketch = (Kind, Between<2, 6>)
pub type Sketches<most> = List<Sketch> where it.size <= most

pub fn shape_of(sketch: Sketch) -> Shape { Shape { kind: sketch.0, vertices: 2 * sketch.1 } }

// Makes some of the shape's vertices into features, leaving out those that its kind can't have.
pub fn with_features(
  shape: Shape,
  collinear: Size = 0,
  nearly_collinear: Size = 0,
  needles: Size = 0,
) -> Shape {
  Shape {
    ..shape,
    collinear,
    nearly_collinear: if shape.kind == :right_angled { 0 } else { nearly_collinear },
    needles: if shape.kind == :general { needles } else { 0 },
  }
}

// Adds the features that the shape's kind can have, as further vertices.
pub fn plus_features(
  shape: Shape,
  collinear: Size = 0,
  nearly_collinear: Size = 0,
  needles: Size = 0,
) -> Shape {
  var awkward = with_features(shape, collinear, nearly_collinear, needles)
  awkward.vertices += awkward.collinear + awkward.nearly_collinear + awkward.needles
  awkward
}

pub fn with_every_feature(kind: Kind, vertices: Int) -> Shape {
  with_features(Shape { kind, vertices }, collinear: 4, nearly_collinear: 2, needles: 2)
}

// Returns a request in the box from (0, 0) to (width, height).
pub fn in_box(
  outline: Shape,
  width: Int,
  height: Int,
  holes: [Shape] = [],
  clearance: Int = 0,
  spots: Int = 0,
) -> Request {
  Request { outline, bounds: Bounds.sized(width, height), holes, clearance, spots }
}

// Returns a request with a hole of each kind, and every feature that each outline can have.
pub fn with_every_hole(kind: Kind, vertices: Int) -> Request {
  Request {
    outline: with_every_feature(kind, vertices),
    holes: Kind.all.map(hole_kind => with_every_feature(hole_kind, 20)),
    bounds: Bounds { min_x: -70_000, min_y: 500, max_x: 30_000, max_y: 80_000 },
  }
}
