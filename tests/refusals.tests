// An impossible request is refused, with the part and the reason. That no box is wrongly called too
// small is tested in core/refusals.tests.
import polygons { Bounds, Impossible, Kind, Request, Shape, generate }
import ./judge { expect_met }
import ./outcomes { outcome }
import ./samples {
  convex, general, in_box, plus_features, rectangle, right_angled, small_hole, star, vast,
  whole_grid,
}

test "an outline needs three corners, and a box with room for them" {
  kind = each(Kind.all)
  for vertices in [Int.min_value(), 0, 2] {
    expect generate(in_box(Shape { kind, vertices }, 9, 9), 1) fails Impossible {
      reason: :too_few_corners,
      ..,
    }
  }

  expect generate(in_box(Shape { kind, vertices: 4 }, 9, 0), 1) fails Impossible {
    reason: :box_too_small,
    ..,
  }

  expect generate(in_box(Shape { kind, vertices: 102 }, 9, 9), 1) fails Impossible {
    reason: :box_too_small,
    ..,
  }
}

test "a right-angled polygon has an even number of corners" {
  expect generate(in_box(right_angled(each(3, 7)), 9, 9), 1) fails Impossible {
    reason: :odd_corners,
    ..,
  }
}

test "a convex polygon needs room for all of its directions" {
  expect_met(in_box(convex(16), 9, 9), 1)
  expect generate(in_box(convex(17), 9, 9), 1) fails Impossible { reason: :box_too_small, .. }

  expect generate(in_box(convex(7), 1000, 2), 1) fails Impossible { reason: :box_too_small, .. }
}

test "a star needs room for its center" (seed: Int) {
  expect_met(in_box(star(3), 2, 2), seed)
  expect generate(in_box(star(3), 9, 1), seed) fails Impossible { reason: :box_too_small, .. }
}

test "a strip that's one step wide has no room for a notch" {
  expect generate(in_box(right_angled(6), 99, 1), 1) fails Impossible { reason: :box_too_small, .. }
}

test "collinear corners don't count as corners that turn" {
  expect generate(in_box(plus_features(general(2), collinear: 5), 9, 9), 1) fails Impossible {
    reason: :too_few_corners,
    ..,
  }

  expect generate(in_box(plus_features(right_angled(5), collinear: 1), 9, 9), 1) fails Impossible {
    reason: :odd_corners,
    ..,
  }

  expect_met(in_box(plus_features(right_angled(6), collinear: 1), 9, 9), 1)
}

test "features on over half the vertices are refused, as are half with collinear corners too" {
  outline = each(
    Shape { kind: :general, vertices: 20, nearly_collinear: 6, needles: 5 },
    Shape { kind: :convex, vertices: 21, nearly_collinear: 10, collinear: 1 },
  )

  expect generate(in_box(outline, 999, 999), 1) fails Impossible { reason: :too_many_features, .. }
}

test "a feature that the kind can't have is refused" {
  outline = each(
    Shape { kind: :right_angled, vertices: 9, nearly_collinear: 1 },
    Shape { kind: :right_angled, vertices: 9, needles: 1 },
    Shape { kind: :convex, vertices: 9, needles: 1 },
    Shape { kind: :star, vertices: 9, needles: 1 },
  )

  expect generate(in_box(outline, 999, 999), 1) fails Impossible {
    reason: :wrong_kind_for_feature,
    ..,
  }
}

test "an impossible hole is named" {
  request = in_box(convex(4), 99, 99, holes: [star(5), right_angled(5)])
  expect generate(request, 1) fails Impossible { part: :hole(1), reason: :odd_corners }
  expect generate(
    Request { ..request, bounds: Bounds.sized(99, each(1, 2, 3)) },
    1,
  ) fails Impossible { part: :hole(0), reason: :box_too_small }
}

test "a needle can't have a clearance" {
  spiked = Shape { kind: :general, vertices: 12, needles: 1 }
  seed = each(0..100)
  expect_met(in_box(spiked, 640, 480, clearance: 0), seed)
  expect generate(in_box(spiked, 640, 480, clearance: 1), seed) fails Impossible {
    part: :outline,
    reason: :needle_with_clearance,
  }

  holed = in_box(convex(12), 640, 480, holes: [small_hole, spiked], clearance: 1)
  expect generate(holed, seed) fails Impossible { part: :hole(1), reason: :needle_with_clearance }
}

test "a box that's narrower than the clearance is too small" {
  (width, height) = each((100, 16), (16, 100))
  request = in_box(rectangle, width, height, clearance: each(17, Int.max_value()))
  expect generate(request, 1) fails Impossible { part: :outline, reason: :box_too_small }
}

test "a hole needs three times the clearance" {
  (width, height) = each((47, 48), (48, 47))
  holes = List.filled(each(1, 2), rectangle)
  expect generate(in_box(rectangle, width, height, holes, clearance: 16), 1) fails Impossible {
    part: :hole(0),
    reason: :box_too_small,
  }
}

test "more spots than the box has inner points are refused" {
  request = each(
    in_box(rectangle, 16, 16, spots: 226),
    in_box(rectangle, 16, 1, spots: 1),
    in_box(rectangle, 16, 16, spots: Int.max_value()),
  )
  expect generate(request, 1) fails Impossible { part: :spots, reason: :box_too_small }
}

test "an outline that no memory could hold is refused" {
  kind = each(Kind.all)
  vertices = each(9_223_372_036_854_775_806, (1 << 56) + 2, 1 << 56, 1 << 48, (1 << 44) + 2)
  request = Request { outline: Shape { kind, vertices }, bounds: whole_grid }
  if kind == :convex {
    expect generate(request, 1) fails Impossible { part: :outline, reason: :box_too_small }
  } else {
    expect generate(request, 1) fails Impossible { part: :outline, reason: :too_many_vertices }
  }
}

test "collinear corners count toward the limit on vertices" {
  outline = Shape { kind: each(Kind.all), vertices: (1 << 56) + 4, collinear: 1 << 56 }
  request = Request { outline, bounds: whole_grid }
  expect generate(request, 1) fails Impossible { part: :outline, reason: :too_many_vertices }
}

test "the hole that takes the total past the limit is named" {
  counts = each([4, Int.max_value(), Int.max_value()], [1 << 43, 1 << 43, 4])
  request = Request {
    outline: convex(4),
    holes: counts.map(vertices => Shape { kind: :general, vertices }),
    bounds: whole_grid,
  }

  expect generate(request, 1) fails Impossible { part: :hole(1), reason: :too_many_vertices }
}

test "spots count toward the limit, after the holes" {
  triangle = general(3)
  spots = each((1 << 44) - 5, Int.max_value())
  request = Request { outline: triangle, holes: [triangle], bounds: whole_grid, spots }
  expect generate(request, 1) fails Impossible { part: :spots, reason: :too_many_vertices }

  holes: List<Shape> = [Shape { ..triangle, vertices: 1 << 44 }]
  expect generate(Request { ..request, holes }, 1) fails Impossible {
    part: :hole(0),
    reason: :too_many_vertices,
  }
}

test "a negative clearance or count of spots is the caller's mistake" {
  expect polygons.Clearance.of(-1) is none and polygons.SpotCount.of(-1) is none
}

test "of several faults, the outline's is named first, then the first hole's, then the spots'" {
  holes: List<Shape> = [small_hole, convex(2), right_angled(5)]
  var request = in_box(right_angled(5), 99, 99, holes, spots: 10_000)
  expect generate(request, 1) fails Impossible { part: :outline, reason: :odd_corners }

  request.outline = rectangle
  expect generate(request, 1) fails Impossible { part: :hole(1), reason: :too_few_corners }

  request.holes = [small_hole]
  expect generate(request, 1) fails Impossible { part: :spots, reason: :box_too_small }
}

test "a star's needle is refused for the kind, and not for the clearance" {
  request = in_box(Shape { kind: :star, vertices: 9, needles: 1 }, 99, 99, clearance: 1)
  expect generate(request, 1) fails Impossible { part: :outline, reason: :wrong_kind_for_feature }
}

test "each refusal of an outline gives its reason in words" {
  (request, words) = each(
    (in_box(convex(2), 99, 99), "it needs three corners apart from its features"),
    (
      in_box(right_angled(5), 99, 99),
      "a right-angled outline needs an even number of corners that turn",
    ),
    (in_box(Shape { ..star(9), needles: 1 }, 99, 99), "its kind can't have one of its features"),
    (
      in_box(Shape { ..general(20), nearly_collinear: 11 }, 99, 99),
      "it has too few edges for its features",
    ),
    (
      in_box(Shape { ..general(12), needles: 1 }, 99, 99, clearance: 1),
      "a needle is thinner than any clearance",
    ),
    (in_box(general((1 << 44) + 1), vast, vast), "the polygon would have more than 2^44 vertices"),
  )

  expect outcome(request, 1) == "failed: the outline is impossible: {words}"
}

test "a refusal names its hole, or the spots" {
  expect "{Impossible { part: :hole(2), reason: :box_too_small }}"
    == "hole 2 is impossible: the box is too small for it"
  expect "{Impossible { part: :spots, reason: :too_many_vertices }}"
    == "the set of spots is impossible: the polygon would have more than 2^44 vertices and spots"
}
