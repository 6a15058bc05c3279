// A polygon takes about as long for each vertex, whatever sort of polygon it is.
import polygons { Bounds, Kind, Request, Shape, generate }
import tasks
import ./samples {
  Between, general, in_box, rectangle, small_hole, star, strip, vast, vast_square, with_features,
}

// A plain outline of these sizes uses at most a third of this.
const time_per_vertex = 24us

// Without a limit, the request may take as long as its largest outline or hole would alone. In a
// test, time is counted in calls and loop passes, so it's the same on every machine.
fn expect_quick(request: Request, seed: Int, limit: Duration? = none) {
  largest = max(request.outline.vertices, request.holes.map(hole => hole.vertices).max() else 0)
  limits = tasks.Limits { cpu: :total(limit else (time_per_vertex * largest)) }
  sizes = tasks.isolated(limits, f: () => {
    polygon = generate(request, seed)
    (polygon.outline.points.size, polygon.holes.size)
  })

  expect sizes == (request.outline.vertices, request.holes.size)
}

test "a rectangle with many collinear corners is quick" {
  outline = Shape { kind: :right_angled, vertices: 40_004, collinear: 40_000 }
  expect_quick(in_box(outline, vast, vast), 3)
}

test "a star in a thin box is quick" { expect_quick(in_box(star(40_000), vast, 10), 5) }

test "a star with many nearly collinear corners is quick" {
  outline = Shape { kind: :star, vertices: 40_000, nearly_collinear: 10_000 }
  expect_quick(in_box(outline, vast, vast), 1)
}

test "a general polygon in a thin box is quick" {
  expect_quick(in_box(general(40_000), vast, 10), 1)
}

test "a shape with a clearance is quick" {
  set_time_limit(120s)
  shape = Shape { kind: each(Kind.all), vertices: 32_000 }
  outline = with_features(shape, collinear: 1_000, nearly_collinear: 1_000)
  expect_quick(in_box(outline, vast, vast, clearance: 1_000), 1)
}

// From four corners turn to all of them, and the rest are collinear. Up to a quarter of those that
// turn are nearly collinear, and up to an eighth are needles.
test "any shape is quick" (
  kind: Kind,
  magnitude: Between<1, 15>,
  eighths: Between<0, 2>,
  seed: Int,
) {
  set_time_limit(120s)
  vertices = 2 + (1 << 15)
  turning = 2 + (1 << magnitude)
  outline = with_features(
    Shape { kind, vertices },
    collinear: vertices - turning,
    nearly_collinear: turning * eighths / 8,
    needles: turning * eighths / 16,
  )

  expect_quick(in_box(outline, vast, vast), seed)
}

// A thin box has no room for many convex corners.
type Dented = Kind where it != :convex

test "any shape is quick in a thin box, either way round" (
  kind: Dented,
  doublings: Between<0, 8>,
  is_upright: Bool,
  seed: Int,
) {
  set_time_limit(120s)
  across = 10 << doublings
  bounds = strip(vast, across, is_upright)
  expect_quick(Request { outline: Shape { kind, vertices: 32_000 }, bounds }, seed)
}

// This limit and the next two are about three times what the request uses in a square.
test "many holes in a wide box are quick" {
  request = in_box(rectangle, 10_000_000, 1_000, holes: List.filled(2_000, small_hole))
  expect_quick(request, 0, limit: 2s)
}

test "holes are quick in any outline and box, either way round" (
  kinds: (Kind, Kind),
  tenfolds: Between<0, 6>,
  is_upright: Bool,
  has_clearance: Bool,
  seed: Int,
) {
  set_time_limit(120s)
  across = vast / 10.pow(tenfolds)
  request = Request {
    outline: Shape { kind: kinds.0, vertices: 24 },
    holes: List.filled(1_000, Shape { kind: kinds.1, vertices: 4 }),
    bounds: strip(vast, across, is_upright),
    clearance: if has_clearance { 8 } else { 0 },
  }

  expect_quick(request, seed, limit: 600ms)
}

// A star's long edges make each hole slower, in a square too.
test "holes in a large outline are quick" {
  kind = each(Kind.all)
  request = Request {
    outline: Shape { kind, vertices: 4_000 },
    holes: List.filled(500, small_hole),
    bounds: each(vast_square, Bounds.sized(vast, 100_000), Bounds.sized(100_000, vast)),
  }

  expect_quick(request, 0, limit: if kind == :star { 1s } else { 500ms })
}

// A draw that only just fails is far slower than one with room, so a hole mustn't go through many.
test "a hole that has to be long is as quick as an outline" (
  kind: Dented,
  doublings: Between<0, 8>,
  is_upright: Bool,
  has_clearance: Bool,
  seed: Int,
) {
  set_time_limit(120s)

  // A thin box has no room for many of a star's corners with a clearance.
  clearance = if has_clearance and kind != :star { 4 } else { 0 }
  across = (20 << (doublings / 2)) * max(1, clearance)
  request = Request {
    outline: rectangle,
    holes: [Shape { kind, vertices: 32_000 }],
    bounds: strip(vast, across, is_upright),
    clearance,
  }

  expect_quick(request, seed)
}
