import polygons { Bounds, Impossible, Kind, OutOfAttempts, Request, Shape, generate }
import ./judge { expect_met }
import ./samples {
  Between, Sketch, Sketches, convex, rectangle, right_angled, shape_of, star, whole_grid,
}

fn holed(outline: Sketch, holes: [Sketch], bounds: Bounds) -> Request {
  Request { outline: shape_of(outline), holes: holes.map(shape_of), bounds }
}

test "any kind of hole can be cut in any kind of shape" (
  outline: Sketch,
  holes: Sketches<5>,
  seed: Int,
) {
  expect_met(holed(outline, holes, Bounds { min_x: -200, min_y: 50, max_x: 100, max_y: 250 }), seed)
}

test "holes can be cut in a shape that spans the whole grid" (
  outline: Sketch,
  holes: Sketches<5>,
  seed: Int,
) {
  expect_met(holed(outline, holes, whole_grid), seed)
}

test "a cramped request with holes is met in full, or fails" (
  outline: Sketch,
  holes: Sketches<5>,
  width: Between<1, 16>,
  height: Between<1, 16>,
  seed: Int,
) {
  request = Request { ..holed(outline, holes, Bounds.sized(width, height)), attempts: 3 }
  polygon = generate(request, seed) catch _ { return }
  expect judge.fault(request, polygon) == none
}

test "many holes stay apart" {
  holes: List<Sketch> = List.filled_by(40, i => (Kind.all[i % 4], 2))
  expect_met(holed((each(Kind.all), 6), holes, Bounds.sized(80, 80)), 1)
}

test "the smallest frame is found" {
  expect_met(holed((:right_angled, 2), [(:right_angled, 2)], Bounds.sized(3, 3)), 1)
}

test "a hole that needs most of the room gets it" {
  holes: List<Sketch> = List.filled_by(10, i => (Kind.convex, if i == 9 { 6 } else { 2 }))
  expect_met(holed((:right_angled, 2), holes, Bounds.sized(18, 18)), 1)
}

test "an impossible hole is named" {
  request = Request {
    outline: convex(4),
    holes: [star(5), right_angled(5)],
    bounds: Bounds.sized(99, 99),
  }

  expect generate(request, 1) fails Impossible { part: :hole(1), reason: :odd_corners }
  expect generate(
    Request { ..request, bounds: Bounds.sized(99, each(1, 2, 3)) },
    1,
  ) fails Impossible { part: :hole(0), reason: :box_too_small }
}

// No triangle in this box has four grid points in a square strictly inside it.
test "a hole that's never placed is named" {
  request = Request { outline: convex(3), holes: [rectangle], bounds: Bounds.sized(3, 3) }

  expect generate(request, 1) fails OutOfAttempts { part: :hole(0), attempts: 100 }
}

// Holes are placed largest first. A triangle's edges in this box have fewer than 300 grid points.
test "it's named by its place in the request, and not by when it was tried" {
  at = each(0..3)
  var holes = List.filled(2, convex(3))
  holes.insert(at, Shape { kind: :convex, vertices: 303, collinear: 300 })
  request = Request { outline: convex(12), holes, bounds: Bounds.sized(99, 99), attempts: 2 }

  _ = generate(request, 1) catch OutOfAttempts(problem) {
    expect problem == OutOfAttempts { part: :hole(at), attempts: 2 }
    return
  }

  panic("that hole can't be drawn")
}

test "failures explain themselves" {
  expect "{Impossible { part: :hole(2), reason: :box_too_small }}"
    == "hole 2 is impossible: the box is too small for it"
  expect "{OutOfAttempts { part: :outline, attempts: 1 }}"
    == "gave up on the outline after 1 attempt"
}
