// An outline is of its kind, has its vertices and is in its box, however roomy or cramped that is.
import polygons { Bounds, Kind, Request, Shape, generate }
import ./judge { expect_met }
import ./samples { Between, general, high, in_box, low, right_angled, star, whole_grid }

test "a roomy request is met" (kind: Kind, pairs: Between<2, 20>, seed: Int) {
  expect_met(in_box(Shape { kind, vertices: 2 * pairs }, 300, 200), seed)
}

test "the box can be the whole grid, or in a corner of it" (
  kind: Kind,
  pairs: Between<2, 20>,
  seed: Int,
) {
  for bounds in [
    whole_grid,
    Bounds { min_x: high - 60, min_y: low, max_x: high, max_y: low + 60 },
    Bounds { min_x: low, min_y: high - 60, max_x: high, max_y: high },
  ] {
    expect_met(Request { outline: Shape { kind, vertices: 2 * pairs }, bounds }, seed)
  }
}

type CrampedVertices = Int where -1 <= it <= 30

test "a cramped request is met in full, or fails" (
  kind: Kind,
  vertices: CrampedVertices,
  width: Between<0, 7>,
  height: Between<0, 7>,
  seed: Int,
) {
  request = Request { ..in_box(Shape { kind, vertices }, width, height), attempts: 5 }
  polygon = generate(request, seed) catch _ { return }
  expect judge.fault(request, polygon) == none
}

// Convex shapes alone would meet every claim about these kinds.
test "stars and general polygons have dents, and not always as many" {
  request = in_box(each(star(20), general(20)), 300, 200)
  dents = List.filled_by(50, seed => generate(request, seed).outline.inward_corners)
  expect dents.count(count => count > 0) >= 45 and Set.of(dents).size >= 3
}

test "a star can use a quarter of the box's points" {
  expect_met(in_box(star(100), 19, 19), each(0..5))
}

test "a general polygon can use a third of the box's points" {
  expect_met(in_box(general(300), 29, 29), each(0..3))
}

test "a general polygon can be drawn in a thin box" {
  expect_met(in_box(general(200), 5000, 3), each(0..3))
  expect_met(in_box(general(200), 3, 5000), 1)
}

test "a right-angled polygon has four more outward corners than inward ones" (
  pairs: Between<2, 20>,
  seed: Int,
) {
  polygon = generate(in_box(right_angled(2 * pairs), 50, 50), seed)
  expect polygon.outline.inward_corners == pairs - 2
}

test "a right-angled polygon can be drawn in a crowded or thin box" {
  (vertices, width, height) =
    each((4, 1, 1), (6, 2, 2), (12, 3, 3), (400, 29, 29), (200, 5000, 2), (200, 2, 5000))
  expect_met(in_box(right_angled(vertices), width, height), each(0..3))
}
