// No corner is closer than the clearance to a wall that doesn't end at it.
import polygons { Bounds, Impossible, Kind, OutOfAttempts, Request, Shape, generate }
import ./judge { expect_met }
import ./plain
import ./samples { convex, high, in_box, low, rectangle, small_hole, whole_grid }

test "a needle can't have a clearance" {
  spiked = Shape { kind: :general, vertices: 12, needles: 1 }
  seed = each(0..100)
  expect_met(in_box(spiked, 640, 480, clearance: 0), seed)
  expect generate(in_box(spiked, 640, 480, clearance: 1), seed) fails Impossible {
    part: :outline,
    reason: :needle_with_clearance,
  }

  holed = in_box(convex(12), 640, 480, holes: [small_hole, spiked], clearance: 1)

  expect generate(holed, seed) fails Impossible { part: :hole(1), reason: :needle_with_clearance }
}

test "a box that's narrower than the clearance is too small" {
  (width, height) = each((100, 16), (16, 100))
  request = in_box(rectangle, width, height, clearance: each(17, Int.max_value()))
  expect generate(request, 1) fails Impossible { part: :outline, reason: :box_too_small }
}

test "a hole needs three times the clearance" {
  (width, height) = each((47, 48), (48, 47))
  holes = List.filled(each(1, 2), rectangle)
  expect generate(in_box(rectangle, width, height, holes, clearance: 16), 1) fails Impossible {
    part: :hole(0),
    reason: :box_too_small,
  }
}

test "a box that's as high as the clearance is just enough" {
  request = in_box(rectangle, 100, 16, clearance: 16)
  polygon = generate(request, each(0..100))
  expect judge.fault(request, polygon) == none
  expect polygon.outline.points.map(point => point.y).sorted() == [0, 0, 16, 16]
}

test "so is one of three times the clearance, for a hole" {
  request = in_box(rectangle, 48, 48, holes: [rectangle], clearance: 16)
  polygon = generate(request, each(0..100)) catch OutOfAttempts(_) { return }
  expect Set.of(polygon.outline.points)
    == Set.of(plain.points_of([(0, 0), (48, 0), (48, 48), (0, 48)]))
  expect Set.of(polygon.holes[0].points)
    == Set.of(plain.points_of([(16, 16), (32, 16), (32, 32), (16, 32)]))
}

test "collinear vertices may be closer together than the clearance" {
  outline = Shape { kind: :right_angled, vertices: 104, collinear: 100 }
  expect_met(in_box(outline, 64, 64, clearance: 16), each(0..100))
}

test "a convex outline can have nearly collinear corners and a clearance" {
  outline = Shape { kind: :convex, vertices: 30, collinear: 6, nearly_collinear: 3 }
  expect_met(Request { ..in_box(outline, 2000, 2000, clearance: 100), attempts: 20 }, each(0..100))
}

test "so can a general one" {
  outline = Shape { kind: :general, vertices: 30, collinear: 6, nearly_collinear: 3 }
  expect_met(in_box(outline, 2000, 2000, clearance: 20), each(0..100))
}

test "a crowded outline keeps its clearance" {
  set_time_limit(120s)
  (kind, vertices) =
    each((Kind.convex, 40), (Kind.star, 100), (Kind.right_angled, 1000), (Kind.general, 1000))
  expect_met(in_box(Shape { kind, vertices }, 1000, 1000, clearance: 8), each(0..10))
}

type Pairs = Int where 2 <= it <= 6
type Sketch = (Kind, Pairs)
type Sketches = List<Sketch> where it.size <= 2
type Side = Int where 1 <= it <= 80
type Few = Int where 0 <= it <= 3
type Narrow = Int where 1 <= it <= 8

fn shape_of(sketch: Sketch, collinear: Few, nearly: Few) -> Shape {
  (kind, pairs) = sketch
  nearly_collinear = if kind == :right_angled { 0 } else { nearly }
  Shape { kind, vertices: 2 * pairs + collinear + nearly_collinear, collinear, nearly_collinear }
}

test "a cramped request with a clearance and spots is met in full, or fails" (
  outline: Sketch,
  holes: Sketches,
  features: (Few, Few),
  size: (Side, Side),
  clearance: Narrow,
  spots: Few,
  seed: Int,
) {
  request = Request {
    ..in_box(shape_of(outline, features.0, features.1), size.0, size.1),
    holes: holes.map(hole => shape_of(hole, 0, 0)),
    attempts: 3,
    clearance,
    spots,
  }

  polygon = generate(request, seed) catch _ { return }
  expect judge.fault(request, polygon) == none
}

test "any kinds and features can have a clearance, anywhere on the grid" (
  outline: Sketch,
  holes: Sketches,
  collinear: Few,
  nearly: Few,
  seed: Int,
) {
  for bounds in [
    Bounds { min_x: high - 2000, min_y: low, max_x: high, max_y: low + 2000 },
    whole_grid,
  ] {
    request = Request {
      outline: shape_of(outline, collinear, nearly),
      holes: holes.map(hole => shape_of(hole, collinear, nearly)),
      bounds,
      clearance: bounds.width() / 100,
      spots: 5,
    }

    expect_met(request, seed)
  }
}
