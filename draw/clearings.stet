// Finds a clearing, which is a box that's inside the solid part and clear of its border.
import random { Rng }
import ../core/geometry { Bounds, Point }
import ./allowance { Allowance }
import ./boxes { box_at }
import ./field { Field }
import ./scatter

const points_per_clearing = 8

// How far to move each side of a box out.
type Margins { left: Int = 0, bottom: Int = 0, right: Int = 0, top: Int = 0 }

// Returns the largest clearing around a few random points, or none if none of them is solid.
pub fn find(field: Field, allowed: Allowance, edit rng: Rng) -> Bounds? {
  (width, height) = allowed.random_size(field.bounds, edit rng)

  var found = List<Bounds>()
  for _ in 0..points_per_clearing {
    point = scatter.random_point(field.bounds, edit rng)
    if field.is_solid(point) {
      found.push(allowed.trim(around(field, point, width, height)))
    }
  }

  found.max_by(box => box.point_count())
}

// Returns a clear box around a solid point, of at most this size.
fn around(field: Field, point: Point, width: Int, height: Int) -> Bounds {
  // Start from the largest centered box, to within a factor of two.
  var box = box_at(point), reach_x = width / 2, reach_y = height / 2
  while reach_x > 0 or reach_y > 0 {
    margins = Margins { left: reach_x, bottom: reach_y, right: reach_x, top: reach_y }
    if widened(field, box, margins) is some(wider) {
      box = wider
      break
    }

    reach_x /= 2
    reach_y /= 2
  }

  // Then push each side out, while it has room.
  for _ in 0..6 {
    step_x = max(1, box.width() / 4)
    step_y = max(1, box.height() / 4)
    for margins in [
      Margins { left: step_x },
      Margins { bottom: step_y },
      Margins { right: step_x },
      Margins { top: step_y },
    ] {
      if box.width() + margins.left + margins.right > width { continue }
      if box.height() + margins.bottom + margins.top > height { continue }
      box = widened(field, box, margins) else box
    }
  }

  box
}

// Returns the box with its sides moved out, or none if it would no longer be clear.
fn widened(field: Field, box: Bounds, margins: Margins) -> Bounds? {
  min_x = box.min_x - margins.left
  min_y = box.min_y - margins.bottom
  max_x = box.max_x + margins.right
  max_y = box.max_y + margins.top
  if min_x < field.bounds.min_x or max_x > field.bounds.max_x { return none }
  if min_y < field.bounds.min_y or max_y > field.bounds.max_y { return none }

  wider = Bounds { min_x, min_y, max_x, max_y }
  if field.is_clear(wider) { wider } else { none }
}
