// Places holes in an outline. Each one is drawn in a clearing, which is a box that's inside the
// solid part and keeps the clearance from every edge.
import random { Rng }
import ../core/distance
import ../core/geometry { Bounds, Point }
import ../core/polygon { Drawing }
import ../core/request { Shape }
import ../core/rings
import ./box_index { box_at }
import ./field { Field }
import ./scatter
import ./shapes

// How many clearings are tried for one hole, before the outline is taken to have no room for it.
const clearings_per_hole = 40

// Each clearing is the largest that's found around this many random points.
const points_per_clearing = 8

// The hole at this index of the request couldn't be placed.
pub data NoRoom { hole: Size }

// Returns clockwise drawings, in the order of the request.
pub fn place(wanted: [Shape], outer: [Point], clearance: Int, edit rng: Rng) -> List<Drawing> {
  if wanted.is_empty() { return [] }

  var field = Field.new(
    List.filled_by(outer.size, start => rings.edge(outer, start)),
    outer.size + wanted.sum(shape => shape.vertices),
    distance.whole(clearance),
  )

  // Together, the clearings should take about a third of the shape.
  solid_share = F64(rings.twice_signed_area(outer)) / 2.0 / F64(field.area.point_count())
  side_share = (solid_share / 3.0 / F64(wanted.size)).sqrt()

  // The holes that need the most room go first.
  var placed = List<(Size, Drawing)>()
  for hole in List.filled_by(wanted.size, i => i).sorted_by(i => -wanted[i].vertices) {
    var drawing = find_hole(field, wanted[hole], clearance, side_share, edit rng)
      else fail NoRoom { hole }
    drawing.points.reverse()
    field.add(drawing.points)
    placed.push((hole, drawing))
  }

  placed.sorted_by(pair => pair.0).map(pair => pair.1)
}

// `side_share` is about how wide and high the hole should be, as a share of the area. It grows
// with each try, in case that's too small for the shape.
fn find_hole(
  field: Field,
  shape: Shape,
  clearance: Int,
  side_share: F64,
  edit rng: Rng,
) -> Drawing? {
  var share = side_share
  for _ in 0..clearings_per_hole {
    width =
      (share * (0.5 + rng.float()) * F64(field.area.width())).to_int_clamped(1, field.area.width())
    height = (share * (0.5 + rng.float()) * F64(field.area.height())).to_int_clamped(
      1,
      field.area.height(),
    )
    share *= 1.25

    var clearings = List<Bounds>()
    for _ in 0..points_per_clearing {
      point = scatter.random_point(field.area, edit rng)
      if field.is_solid(point) { clearings.push(clearing(field, point, width, height)) }
    }

    best = clearings.max_by(box => box.point_count()) else continue
    if shapes.draw(shape, best, clearance, edit rng) is some(drawing) { return drawing }
  }

  none
}

// Returns a clear box around a solid point, of at most this size.
fn clearing(field: Field, point: Point, width: Int, height: Int) -> Bounds {
  // Start from the largest centered box, to within a factor of two.
  var box = box_at(point), reach_x = width / 2, reach_y = height / 2
  while reach_x > 0 or reach_y > 0 {
    if widened(field, box, reach_x, reach_y, reach_x, reach_y) is some(wider) {
      box = wider
      break
    }

    reach_x /= 2
    reach_y /= 2
  }

  // Then push each side out, while it has room.
  for _ in 0..6 {
    step_x = max(1, box.width() / 4)
    step_y = max(1, box.height() / 4)
    for (left, down, right, up) in [
      (step_x, 0, 0, 0),
      (0, step_y, 0, 0),
      (0, 0, step_x, 0),
      (0, 0, 0, step_y),
    ] {
      if box.width() + left + right > width or box.height() + down + up > height { continue }
      box = widened(field, box, left, down, right, up) else box
    }
  }

  box
}

// Returns the box with its sides moved out, or none if it would no longer be clear.
fn widened(field: Field, box: Bounds, left: Int, down: Int, right: Int, up: Int) -> Bounds? {
  if box.min_x - left < field.area.min_x or box.max_x + right > field.area.max_x { return none }
  if box.min_y - down < field.area.min_y or box.max_y + up > field.area.max_y { return none }

  wider = Bounds {
    min_x: box.min_x - left,
    min_y: box.min_y - down,
    max_x: box.max_x + right,
    max_y: box.max_y + up,
  }

  if field.is_clear(wider) { wider } else { none }
}
