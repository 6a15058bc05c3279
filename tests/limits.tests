// Requests whose counts are at the ends of their types.
import polygons { Impossible, Kind, OutOfAttempts, Request, Shape, generate }
import ./samples { convex, general, whole_grid }

test "an outline that no memory could hold is refused" {
  kind = each(Kind.all)
  vertices = each(9_223_372_036_854_775_806, (1 << 56) + 2, 1 << 56, 1 << 48, (1 << 44) + 2)
  request = Request { outline: Shape { kind, vertices }, bounds: whole_grid }
  if kind == :convex {
    expect generate(request, 1) fails Impossible { part: :outline, reason: :box_too_small }
  } else {
    expect generate(request, 1) fails Impossible { part: :outline, reason: :too_many_vertices }
  }
}

test "so is one that's nearly all collinear corners" {
  outline = Shape { kind: each(Kind.all), vertices: (1 << 56) + 4, collinear: 1 << 56 }
  request = Request { outline, bounds: whole_grid }
  expect generate(request, 1) fails Impossible { part: :outline, reason: :too_many_vertices }
}

test "the hole that takes the total past the limit is named" {
  counts = each([4, Int.max_value(), Int.max_value()], [1 << 43, 1 << 43, 4])
  request = Request {
    outline: convex(4),
    holes: counts.map(vertices => Shape { kind: :general, vertices }),
    bounds: whole_grid,
  }

  expect generate(request, 1) fails Impossible { part: :hole(1), reason: :too_many_vertices }
}

test "spots count toward the limit, after the holes" {
  triangle = general(3)
  spots = each((1 << 44) - 5, Int.max_value())
  request = Request { outline: triangle, holes: [triangle], bounds: whole_grid, spots }
  expect generate(request, 1) fails Impossible { part: :spots, reason: :too_many_vertices }

  holes: List<Shape> = [Shape { ..triangle, vertices: 1 << 44 }]
  expect generate(Request { ..request, holes }, 1) fails Impossible {
    part: :hole(0),
    reason: :too_many_vertices,
  }
}

test "spots that are just within the limit, and can't fit, use up the budget and not the memory" {
  outline = general(3)
  request = Request { outline, bounds: whole_grid, clearance: 2_000, spots: (1 << 44) - 3 }
  expect generate(request, 1) fails OutOfAttempts { part: :spots, attempts: 100 }
}

test "a negative clearance or count of spots is the caller's mistake" {
  expect polygons.Clearance.of(-1) is none and polygons.SpotCount.of(-1) is none
}
