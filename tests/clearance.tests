// No corner is closer than the clearance to a wall that doesn't end at it.
import polygons { Bounds, Impossible, Kind, Request, Shape, generate }
import ./judge { expect_met }

const rectangle = Shape { kind: :right_angled, vertices: 4 }

fn roomy(outline: Shape, width: Int, height: Int, clearance: Int) -> Request {
  Request { outline, bounds: Bounds.sized(width, height), clearance }
}

test "a needle can't have a clearance" {
  spiked = Shape { kind: :general, vertices: 12, needles: 1 }
  seed = each(0..100)
  expect_met(roomy(spiked, 640, 480, 0), seed)
  expect generate(roomy(spiked, 640, 480, 1), seed) fails Impossible {
    part: :outline,
    reason: :needle_with_clearance,
  }

  holed = Request {
    ..roomy(Shape { kind: :convex, vertices: 12 }, 640, 480, 1),
    holes: [Shape { kind: :convex, vertices: 4 }, spiked],
  }

  expect generate(holed, seed) fails Impossible { part: :hole(1), reason: :needle_with_clearance }
}

test "a box that's narrower than the clearance is too small" {
  (width, height) = each((100, 16), (16, 100))
  expect generate(roomy(rectangle, width, height, each(17, Int.max_value())), 1) fails Impossible {
    part: :outline,
    reason: :box_too_small,
  }
}

test "a hole needs three times the clearance" {
  (width, height) = each((47, 48), (48, 47))
  holes = List.filled(each(1, 2), rectangle)
  expect generate(Request { ..roomy(rectangle, width, height, 16), holes }, 1) fails Impossible {
    part: :hole(0),
    reason: :box_too_small,
  }
}

type Pairs = Int where 2 <= it <= 6
type Sketch = (Kind, Pairs)
type Sketches = List<Sketch> where it.size <= 2
type Side = Int where 1 <= it <= 80
type Few = Int where 0 <= it <= 3
type Narrow = Int where 1 <= it <= 8

fn shape_of(sketch: Sketch, collinear: Few, nearly: Few) -> Shape {
  (kind, pairs) = sketch
  nearly_collinear = if kind == :right_angled { 0 } else { nearly }
  Shape { kind, vertices: 2 * pairs + collinear + nearly_collinear, collinear, nearly_collinear }
}

test "a cramped request with a clearance is met in full, or fails" (
  outline: Sketch,
  holes: Sketches,
  features: (Few, Few),
  size: (Side, Side),
  clearance: Narrow,
  seed: Int,
) {
  request = Request {
    ..roomy(shape_of(outline, features.0, features.1), size.0, size.1, clearance),
    holes: holes.map(hole => shape_of(hole, 0, 0)),
    attempts: 3,
  }

  polygon = generate(request, seed) catch _ { return }
  expect judge.fault(request, polygon) == none
}
