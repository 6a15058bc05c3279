// The boxes, shapes and requests that the tests ask for. It isn't a .tests file, so that the
// scripts in test/ can import it too.
import polygons { Bounds, Request, Shape }

// The least and the greatest coordinate.
pub const low = -2_147_483_648
pub const high = 2_147_483_647
pub const whole_grid = Bounds { min_x: low, min_y: low, max_x: high, max_y: high }

// About the longest that a box from (0, 0) can be.
pub const vast = 2_000_000_000
pub const vast_square = Bounds.sized(vast, vast)

pub fn strip(length: Int, across: Int, is_upright: Bool) -> Bounds {
  if is_upright { Bounds.sized(across, length) } else { Bounds.sized(length, across) }
}

pub fn convex(vertices: Int) -> Shape { Shape { kind: :convex, vertices } }
pub fn star(vertices: Int) -> Shape { Shape { kind: :star, vertices } }
pub fn right_angled(vertices: Int) -> Shape { Shape { kind: :right_angled, vertices } }
pub fn general(vertices: Int) -> Shape { Shape { kind: :general, vertices } }

pub const rectangle = right_angled(4)
pub const small_hole = convex(4)

// Returns a request in the box from (0, 0) to (width, height).
pub fn in_box(
  outline: Shape,
  width: Int,
  height: Int,
  holes: [Shape] = [],
  clearance: Int = 0,
  spots: Int = 0,
) -> Request {
  Request { outline, bounds: Bounds.sized(width, height), holes, clearance, spots }
}
