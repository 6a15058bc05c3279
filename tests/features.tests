// An outline has the awkward features that were asked for.
import polygons { Kind, Request, Shape, generate }
import ./judge { expect_met }
import ./plain
import ./samples { Between, convex, general, in_box, plus_features, rectangle, star, whole_grid }

test "a shape has exactly the collinear corners that were asked for" (
  kind: Kind,
  pairs: Between<2, 10>,
  collinear: Between<0, 60>,
  seed: Int,
) {
  outline = plus_features(Shape { kind, vertices: 2 * pairs }, collinear)
  expect_met(in_box(outline, 300, 200), seed)
  expect_met(Request { outline, bounds: whole_grid }, seed)
}

test "a hole can have collinear corners" (kind: Kind, collinear: Between<0, 60>, seed: Int) {
  hole = plus_features(Shape { kind, vertices: 4 }, collinear)
  expect_met(in_box(plus_features(star(8), collinear: 3), 1000, 1000, holes: [hole]), seed)
}

test "collinear corners can take every point of the box's border" {
  expect_met(in_box(plus_features(each(convex(4), rectangle), collinear: 8), 3, 3), 1)
}

test "collinear corners can far outnumber the others" {
  triangle = each(convex(3), star(3), general(3))
  expect_met(in_box(plus_features(triangle, collinear: 300), 1000, 1000), 1)
  expect_met(in_box(plus_features(convex(6), collinear: 100), 1000, 5), 1)
}

test "a ring may start at a collinear vertex" {
  (kind, recorded) =
    each((Kind.convex, 52), (Kind.star, 47), (Kind.right_angled, 48), (Kind.general, 45))
  request = in_box(Shape { kind, vertices: 8, collinear: 4 }, 99, 99)
  rings = List.filled_by(100, seed => generate(request, seed).outline.points)
  expect rings.count(ring => plain.lies_on(ring[0], ring[7], ring[1])) == recorded
}

test "all the features can be had together, in a shape and in its hole" (
  kind: Kind,
  hole_kind: Kind,
  collinear: Between<0, 3>,
  nearly_collinear: Between<0, 3>,
  needles: Between<0, 3>,
  seed: Int,
) {
  outline = plus_features(Shape { kind, vertices: 12 }, collinear, nearly_collinear, needles)
  hole =
    plus_features(Shape { kind: hole_kind, vertices: 12 }, collinear, nearly_collinear, needles)
  expect_met(in_box(outline, 2000, 2000, holes: [hole]), seed)
  expect_met(Request { outline, holes: [hole], bounds: whole_grid }, seed)
}

test "half of the vertices can be nearly collinear" {
  kind = each(Kind.convex, Kind.star, Kind.general)
  expect_met(in_box(Shape { kind, vertices: 20, nearly_collinear: 10 }, 100_000, 100_000), 1)
}

test "a cramped request with collinear corners is met in full, or fails" (
  kind: Kind,
  corners: Between<0, 8>,
  collinear: Between<0, 8>,
  width: Between<0, 24>,
  height: Between<0, 24>,
  seed: Int,
) {
  outline = plus_features(Shape { kind, vertices: corners }, collinear)
  request = Request { ..in_box(outline, width, height), attempts: 5 }

  polygon = generate(request, seed) catch _ { return }
  expect judge.fault(request, polygon) == none
}

test "a cramped request with every feature is met in full, or fails" (
  kind: Kind,
  corners: Between<0, 8>,
  collinear: Between<0, 3>,
  nearly_collinear: Between<0, 3>,
  needles: Between<0, 3>,
  width: Between<0, 24>,
  height: Between<0, 24>,
  seed: Int,
) {
  outline = plus_features(Shape { kind, vertices: corners }, collinear, nearly_collinear, needles)
  request = Request { ..in_box(outline, width, height), attempts: 5 }
  polygon = generate(request, seed) catch _ { return }
  expect judge.fault(request, polygon) == none
}

test "two in five of the vertices can be needles" (vertices: Between<5, 100>, seed: Int) {
  outline = Shape { kind: :general, vertices, needles: vertices * 2 / 5 }
  expect_met(in_box(outline, 640, 480), seed)
}

test "10 needles in 24 vertices, and 40 in 100, are found for every seed" {
  set_time_limit(120s)
  (vertices, needles) = each((24, 10), (100, 40))
  request = in_box(Shape { kind: :general, vertices, needles }, 640, 480)
  for seed in 0..100 { expect_met(request, seed) }
}
