// Places holes in an outline. Each one is drawn in a clearing, which is a box that's inside the
// solid part and keeps the clearance from every edge.
import random { Rng }
import ../core/distance
import ../core/geometry { Bounds, Point }
import ../core/polygon { Drawing }
import ../core/request { Shape }
import ../core/rings
import ./boxes { box_at, breadth }
import ./field { Field }
import ./scatter
import ./shapes

// How many clearings are tried for one hole, before the outline is taken to have no room for it.
const clearings_per_hole = 40

// Each clearing is the largest that's found around this many random points.
const points_per_clearing = 8

// The hole at this index of the request couldn't be placed.
pub data NoRoom { hole: Size }

// How large and how long a hole's clearing may be. It grows after each draw that fails.
type Allowance {
  // The hole's share of the solid area.
  share: F64,

  // A long shape counts as a row of squares, and this is the solid area of one.
  square: F64,

  // A clearing is at most this many times as long one way as the other.
  stretch: F64,
}

// Returns clockwise drawings, in the order of the request.
pub fn place(wanted: [Shape], outer: [Point], clearance: Int, edit rng: Rng) -> List<Drawing> {
  if wanted.is_empty() { return [] }

  var field = Field.new(
    rings.edges(outer),
    outer.size + wanted.sum(shape => shape.vertices),
    distance.whole(clearance),
  )

  solid = F64(rings.twice_signed_area(outer)) / 2.0

  // The holes that need the most room go first.
  var placed = List<(Size, Drawing)>()
  for hole in List.filled_by(wanted.size, i => i).sorted_by(i => -wanted[i].vertices) {
    allowance = Allowance.new(solid, field.bounds, wanted.size, ample_area(wanted[hole], clearance))
    var drawing = find_hole(field, wanted[hole], clearance, allowance, edit rng)
      else fail NoRoom { hole }
    drawing.points.reverse()
    field.cut_hole(drawing.points)
    placed.push((hole, drawing))
  }

  placed.sorted_by(pair => pair.0).map(pair => pair.1)
}

fn find_hole(
  field: Field,
  shape: Shape,
  clearance: Int,
  first: Allowance,
  edit rng: Rng,
) -> Drawing? {
  var allowance = first
  for _ in 0..clearings_per_hole {
    (width, height) = allowance.random_size(field.bounds, edit rng)

    var clearings = List<Bounds>()
    for _ in 0..points_per_clearing {
      point = scatter.random_point(field.bounds, edit rng)
      if not field.is_solid(point) { continue }
      clearings.push(allowance.trim(clearing(field, point, width, height)))
    }

    best = clearings.max_by(box => box.point_count()) else continue
    if shapes.draw(shape, best, clearance, edit rng) is some(drawing) { return drawing }
    allowance.grow(was_roomy: breadth(best) / max(1, clearance) >= 2 * shape.vertices)
  }

  none
}

// Returns about the least area in which a shape is quick to draw. These were found by measuring.
fn ample_area(shape: Shape, clearance: Int) -> F64 {
  corners = F64(shape.vertices - shape.collinear)
  cell = F64(max(1, clearance)).powi(2)
  match shape.kind {
    :convex => corners.powi(3) / 32.0
    :star if clearance > 0 => corners.powi(2) / 16.0 * cell
    :general if clearance > 0 => 2.0 * corners * corners.sqrt().sqrt() * cell
    else => 8.0 * corners * cell
  }
}

// Together, the clearings should take about a third of the shape. A hole that would be crowded in a
// square may be long from the start, since a draw that only just fails is slow.
fn Allowance.new(solid: F64, area: Bounds, holes: Size, ample: F64) -> Allowance {
  square = solid * F64(breadth(area)) / F64(max(area.width(), area.height()))
  Allowance { share: solid / 3.0 / F64(holes), square, stretch: max(2.0, 6.0 * ample / square) }
}

// Returns a width and a height that are about equal, unless the area is too thin for that.
fn Allowance.random_size(self, area: Bounds, edit rng: Rng) -> (Int, Int) {
  // A stretch of 2 allows a third of a square, which is what a lone hole gets in a square box.
  size = min(@share, @square * @stretch / 6.0)
  width = max(size.sqrt(), size / F64(area.height())) * (0.5 + rng.float())
  height = max(size.sqrt(), size / F64(area.width())) * (0.5 + rng.float())
  (width.to_int_clamped(1, area.width()), height.to_int_clamped(1, area.height()))
}

// Cuts both ends off a clearing that's too long, as one in a corridor can be.
fn Allowance.trim(self, box: Bounds) -> Bounds {
  width = (@stretch * F64(box.height())).to_int_clamped(0, box.width())
  height = (@stretch * F64(box.width())).to_int_clamped(0, box.height())
  min_x = box.min_x + (box.width() - width) / 2
  min_y = box.min_y + (box.height() - height) / 2
  Bounds { min_x, min_y, max_x: min_x + width, max_y: min_y + height }
}

// The share grows slowly, to leave room for the other holes. The stretch grows fast, since a draw
// that only just fails is slow. But one that fails in a roomy clearing was probably just unlucky.
fn Allowance.grow(edit self, was_roomy: Bool) {
  @share *= 1.5
  @stretch *= if was_roomy { 1.25 } else { 4.0 }
}

// Returns a clear box around a solid point, of at most this size.
fn clearing(field: Field, point: Point, width: Int, height: Int) -> Bounds {
  // Start from the largest centered box, to within a factor of two.
  var box = box_at(point), reach_x = width / 2, reach_y = height / 2
  while reach_x > 0 or reach_y > 0 {
    if widened(field, box, reach_x, reach_y, reach_x, reach_y) is some(wider) {
      box = wider
      break
    }

    reach_x /= 2
    reach_y /= 2
  }

  // Then push each side out, while it has room.
  for _ in 0..6 {
    step_x = max(1, box.width() / 4)
    step_y = max(1, box.height() / 4)
    for (left, down, right, up) in [
      (step_x, 0, 0, 0),
      (0, step_y, 0, 0),
      (0, 0, step_x, 0),
      (0, 0, 0, step_y),
    ] {
      if box.width() + left + right > width or box.height() + down + up > height { continue }
      box = widened(field, box, left, down, right, up) else box
    }
  }

  box
}

// Returns the box with its sides moved out, or none if it would no longer be clear.
fn widened(field: Field, box: Bounds, left: Int, down: Int, right: Int, up: Int) -> Bounds? {
  if box.min_x - left < field.bounds.min_x or box.max_x + right > field.bounds.max_x { return none }
  if box.min_y - down < field.bounds.min_y or box.max_y + up > field.bounds.max_y { return none }

  wider = Bounds {
    min_x: box.min_x - left,
    min_y: box.min_y - down,
    max_x: box.max_x + right,
    max_y: box.max_y + up,
  }

  if field.is_clear(wider) { wider } else { none }
}
