// Places holes in an outline, one at a time. Each is drawn in a clearing, so it keeps the clearance
// from the outline and from the holes before it.
import random { Rng }
import ../core/distance
import ../core/geometry { Point }
import ../core/polygon { Drawing }
import ../core/request { Shape }
import ../core/rings
import ./allowance { Allowance }
import ./clearings
import ./field { Field }
import ./shapes

// How many clearings are tried for one hole, before the outline is taken to have no room for it.
const clearings_per_hole = 40

// The hole at this index of the request couldn't be placed.
pub data NoRoom { hole: Size }

// Returns clockwise drawings, in the order of the request.
pub fn place(wanted: [Shape], outer: [Point], clearance: Int, edit rng: Rng) -> List<Drawing> {
  if wanted.is_empty() { return [] }

  var field = Field.new(
    rings.edges(outer),
    outer.size + wanted.sum(shape => shape.vertices),
    distance.whole(clearance),
  )

  solid_area = F64(rings.twice_signed_area(outer)) / 2.0

  // The holes that need the most room go first.
  var placed = List<(Size, Drawing)>()
  for hole in List.filled_by(wanted.size, i => i).sorted_by(i => -wanted[i].vertices) {
    allowed = Allowance.new(wanted[hole], clearance, wanted.size, solid_area, field.bounds)
    var drawing = draw_in(field, wanted[hole], clearance, allowed, edit rng)
      else fail NoRoom { hole }
    drawing.points.reverse()
    field.cut_hole(drawing.points)
    placed.push((hole, drawing))
  }

  placed.sorted_by(pair => pair.0).map(pair => pair.1)
}

fn draw_in(field: Field, hole: Shape, clearance: Int, first: Allowance, edit rng: Rng) -> Drawing? {
  var allowed = first
  for _ in 0..clearings_per_hole {
    clearing = clearings.find(field, allowed, edit rng) else continue
    if shapes.draw(hole, clearing, clearance, edit rng) is some(drawing) { return drawing }
    allowed.grow(hole, clearance, failed_in: clearing)
  }

  none
}
