// Decides how large and how long a hole's clearing may be.
import random { Rng }
import ../core/geometry { Bounds }
import ../core/request { Shape }
import ./boxes { breadth }

// Together, the clearings should take about a third of the solid part.
const solid_per_clearing = 3.0

// Any clearing may be this many times as long one way as the other.
const least_stretch = 2.0

// A clearing's area is limited in proportion to its stretch, and is a whole square's at this one.
// So the least stretch allows the part of a square that a lone hole gets in a square box.
const stretch_per_square = least_stretch * solid_per_clearing

// It grows after each draw that fails.
pub type Allowance {
  // The hole's share of the solid area.
  share: F64,

  // A long shape counts as a row of squares, and this is the solid area of one.
  square: F64,

  // A clearing is at most this many times as long one way as the other.
  stretch: F64,
}

// Returns the first allowance for one of so many holes. A hole that would be crowded in a square
// may be long from the start, since a draw that only just fails is slow.
pub fn Allowance.new(
  hole: Shape,
  clearance: Int,
  hole_count: Size,
  solid_area: F64,
  bounds: Bounds,
) -> Allowance {
  square = solid_area * F64(breadth(bounds)) / F64(max(bounds.width(), bounds.height()))
  Allowance {
    share: solid_area / solid_per_clearing / F64(hole_count),
    square,
    stretch: max(least_stretch, stretch_per_square * ample_area(hole, clearance) / square),
  }
}

// Returns a width and a height that are about equal, unless the bounds are too thin for that.
pub fn Allowance.random_size(self, bounds: Bounds, edit rng: Rng) -> (Int, Int) {
  area = min(@share, @square * @stretch / stretch_per_square)
  width = max(area.sqrt(), area / F64(bounds.height())) * (0.5 + rng.float())
  height = max(area.sqrt(), area / F64(bounds.width())) * (0.5 + rng.float())
  (width.to_int_clamped(1, bounds.width()), height.to_int_clamped(1, bounds.height()))
}

// Cuts both ends off a clearing that's too long, as one in a corridor can be.
pub fn Allowance.trim(self, clearing: Bounds) -> Bounds {
  width = (@stretch * F64(clearing.height())).to_int_clamped(0, clearing.width())
  height = (@stretch * F64(clearing.width())).to_int_clamped(0, clearing.height())
  min_x = clearing.min_x + (clearing.width() - width) / 2
  min_y = clearing.min_y + (clearing.height() - height) / 2
  Bounds { min_x, min_y, max_x: min_x + width, max_y: min_y + height }
}

// The share grows slowly, to leave room for the other holes. The stretch grows fast, since a draw
// that only just fails is slow, unless the draw was probably just unlucky.
pub fn Allowance.grow(edit self, hole: Shape, clearance: Int, failed_in: Bounds) {
  @share *= 1.5
  @stretch *= if is_broad_enough(failed_in, hole, clearance) { 1.25 } else { 4.0 }
}

// Returns about the least area in which a shape is quick to draw. These were found by measuring.
fn ample_area(shape: Shape, clearance: Int) -> F64 {
  corners = F64(shape.vertices - shape.collinear)
  cell = F64(max(1, clearance)).powi(2)
  match shape.kind {
    :convex => corners.powi(3) / 32.0
    :star if clearance > 0 => corners.powi(2) / 16.0 * cell
    :general if clearance > 0 => 2.0 * corners * corners.sqrt().sqrt() * cell
    else => 8.0 * corners * cell
  }
}

// Says whether all of a shape's vertices would fit in a row across the clearing, twice over, so
// that it has no need to be longer. An ample area can't show that, since it's only room for the
// corners. A shape with many collinear vertices needs a long border too, and can fail in an ample
// square.
fn is_broad_enough(clearing: Bounds, shape: Shape, clearance: Int) -> Bool {
  breadth(clearing) / max(1, clearance) >= 2 * shape.vertices
}
