// Holes are as they were asked for, strictly inside the shape and apart from each other.
import polygons { Bounds, Kind, Request, Shape, generate }
import ./judge { expect_met }
import ./samples { Between, Sketch, Sketches, rectangle, shape_of, small_hole, strip, whole_grid }

fn holed(outline: Sketch, holes: [Sketch], bounds: Bounds) -> Request {
  Request { outline: shape_of(outline), holes: holes.map(shape_of), bounds }
}

test "any kind of hole can be cut in any kind of shape" (
  outline: Sketch,
  holes: Sketches<5>,
  seed: Int,
) {
  expect_met(holed(outline, holes, Bounds { min_x: -200, min_y: 50, max_x: 100, max_y: 250 }), seed)
}

test "holes can be cut in a shape that spans the whole grid" (
  outline: Sketch,
  holes: Sketches<5>,
  seed: Int,
) {
  expect_met(holed(outline, holes, whole_grid), seed)
}

test "a cramped request with holes is met in full, or fails" (
  outline: Sketch,
  holes: Sketches<5>,
  width: Between<1, 16>,
  height: Between<1, 16>,
  seed: Int,
) {
  request = Request { ..holed(outline, holes, Bounds.sized(width, height)), attempts: 3 }
  polygon = generate(request, seed) catch _ { return }
  expect judge.fault(request, polygon) == none
}

test "many holes stay apart" {
  holes: List<Sketch> = List.filled_by(40, i => (Kind.all[i % 4], 2))
  expect_met(holed((each(Kind.all), 6), holes, Bounds.sized(80, 80)), 1)
}

test "the smallest frame is found" {
  expect_met(holed((:right_angled, 2), [(:right_angled, 2)], Bounds.sized(3, 3)), 1)
}

test "a hole that needs most of the room gets it" {
  holes: List<Sketch> = List.filled_by(10, i => (Kind.convex, if i == 9 { 6 } else { 2 }))
  expect_met(holed((:right_angled, 2), holes, Bounds.sized(18, 18)), 1)
}

// A larger budget would give the same polygon, and only make a failure slow.
test "a crowded strip has room for 1,000 small holes" {
  set_time_limit(120s)
  bounds = strip(20_000, 20, each(false, true))
  request = Request {
    outline: rectangle,
    holes: List.filled(1_000, small_hole),
    bounds,
    attempts: 2,
  }

  expect generate(request, each(0..10)).holes.size == 1_000
}

// The box's area is the same each time, at 400 for each hole. At 400 across, it's a square.
test "a box of any length has room for the holes that a square does" (
  kind: Kind,
  pairs: Between<2, 4>,
  across: Between<12, 400>,
  is_upright: Bool,
  seed: Int,
) {
  set_time_limit(120s)
  holes = List.filled(400, Shape { kind, vertices: 2 * pairs })
  bounds = strip(160_000 / across, across, is_upright)
  expect generate(Request { outline: rectangle, holes, bounds, attempts: 2 }, seed).holes.size
    == 400
}
