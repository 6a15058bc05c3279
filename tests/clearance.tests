// No corner is closer than the clearance to a wall that doesn't end at it.
import polygons { Bounds, Kind, OutOfAttempts, Request, Shape, generate }
import ./judge { expect_met }
import ./plain
import ./samples {
  Between, Sketch, Sketches, high, in_box, low, plus_features, rectangle, shape_of, whole_grid,
}

test "a box that's as high as the clearance is just enough" {
  request = in_box(rectangle, 100, 16, clearance: 16)
  polygon = generate(request, each(0..100))
  expect judge.fault(request, polygon) == none
  expect polygon.outline.points.map(point => point.y).sorted() == [0, 0, 16, 16]
}

test "a box of three times the clearance is just enough for a hole" {
  request = in_box(rectangle, 48, 48, holes: [rectangle], clearance: 16)
  polygon = generate(request, each(0..100)) catch OutOfAttempts(_) { return }
  expect Set.of(polygon.outline.points)
    == Set.of(plain.points_of([(0, 0), (48, 0), (48, 48), (0, 48)]))
  expect Set.of(polygon.holes[0].points)
    == Set.of(plain.points_of([(16, 16), (32, 16), (32, 32), (16, 32)]))
}

test "collinear vertices may be closer together than the clearance" {
  outline = Shape { kind: :right_angled, vertices: 104, collinear: 100 }
  expect_met(in_box(outline, 64, 64, clearance: 16), each(0..100))
}

test "a convex outline can have nearly collinear corners and a clearance" {
  outline = Shape { kind: :convex, vertices: 30, collinear: 6, nearly_collinear: 3 }
  expect_met(Request { ..in_box(outline, 2000, 2000, clearance: 100), attempts: 20 }, each(0..100))
}

test "a general outline can have nearly collinear corners and a clearance" {
  outline = Shape { kind: :general, vertices: 30, collinear: 6, nearly_collinear: 3 }
  expect_met(in_box(outline, 2000, 2000, clearance: 20), each(0..100))
}

test "a crowded outline keeps its clearance" {
  set_time_limit(120s)
  (kind, vertices) =
    each((Kind.convex, 40), (Kind.star, 100), (Kind.right_angled, 1000), (Kind.general, 1000))
  expect_met(in_box(Shape { kind, vertices }, 1000, 1000, clearance: 8), each(0..10))
}

test "a cramped request with a clearance and spots is met in full, or fails" (
  outline: Sketch,
  holes: Sketches<2>,
  collinear: Between<0, 3>,
  nearly_collinear: Between<0, 3>,
  size: (Between<1, 80>, Between<1, 80>),
  clearance: Between<1, 8>,
  spots: Between<0, 3>,
  seed: Int,
) {
  request = Request {
    ..in_box(plus_features(shape_of(outline), collinear, nearly_collinear), size.0, size.1),
    holes: holes.map(shape_of),
    attempts: 3,
    clearance,
    spots,
  }

  polygon = generate(request, seed) catch _ { return }
  expect judge.fault(request, polygon) == none
}

test "any kinds and features can have a clearance, anywhere on the grid" (
  outline: Sketch,
  holes: Sketches<2>,
  collinear: Between<0, 3>,
  nearly_collinear: Between<0, 3>,
  seed: Int,
) {
  for bounds in [
    Bounds { min_x: high - 2000, min_y: low, max_x: high, max_y: low + 2000 },
    whole_grid,
  ] {
    request = Request {
      outline: plus_features(shape_of(outline), collinear, nearly_collinear),
      holes: holes.map(hole => plus_features(shape_of(hole), collinear, nearly_collinear)),
      bounds,
      clearance: bounds.width() / 100,
      spots: 5,
    }

    expect_met(request, seed)
  }
}
