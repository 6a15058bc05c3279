import polygons { Bounds, Impossible, Kind, OutOfAttempts, Request, Shape, generate }
import ./judge { expect_met }
import ./samples { Between, convex, general, high, in_box, low, right_angled, star, whole_grid }

test "a roomy request is met" (kind: Kind, pairs: Between<2, 20>, seed: Int) {
  expect_met(in_box(Shape { kind, vertices: 2 * pairs }, 300, 200), seed)
}

test "the box can be the whole grid, or in a corner of it" (
  kind: Kind,
  pairs: Between<2, 20>,
  seed: Int,
) {
  for bounds in [
    whole_grid,
    Bounds { min_x: high - 60, min_y: low, max_x: high, max_y: low + 60 },
    Bounds { min_x: low, min_y: high - 60, max_x: high, max_y: high },
  ] {
    expect_met(Request { outline: Shape { kind, vertices: 2 * pairs }, bounds }, seed)
  }
}

type CrampedVertices = Int where -1 <= it <= 30

test "a cramped request is met in full, or fails" (
  kind: Kind,
  vertices: CrampedVertices,
  width: Between<0, 7>,
  height: Between<0, 7>,
  seed: Int,
) {
  request = Request { ..in_box(Shape { kind, vertices }, width, height), attempts: 5 }
  polygon = generate(request, seed) catch _ { return }
  expect judge.fault(request, polygon) == none
}

test "a seed repeats its polygon, and other seeds give others" {
  request = in_box(Shape { kind: each(Kind.all), vertices: 10 }, 100, 100)
  expect generate(request, 7).outline.points == generate(request, 7).outline.points
  expect Set.of(List.filled_by(50, seed => generate(request, seed).outline.points)).size == 50
}

// Convex shapes alone would meet every claim about these kinds.
test "stars and general polygons have dents, and not always as many" {
  request = in_box(each(star(20), general(20)), 300, 200)
  dents = List.filled_by(50, seed => generate(request, seed).outline.inward_corners)
  expect dents.count(count => count > 0) >= 45 and Set.of(dents).size >= 3
}

test "an impossible request says why" {
  kind = each(Kind.all)
  for vertices in [Int.min_value(), 0, 2] {
    expect generate(in_box(Shape { kind, vertices }, 9, 9), 1) fails Impossible {
      reason: :too_few_corners,
      ..,
    }
  }

  expect generate(in_box(Shape { kind, vertices: 4 }, 9, 0), 1) fails Impossible {
    reason: :box_too_small,
    ..,
  }

  expect generate(in_box(Shape { kind, vertices: 102 }, 9, 9), 1) fails Impossible {
    reason: :box_too_small,
    ..,
  }
}

test "a convex polygon needs room for all of its directions" {
  expect_met(in_box(convex(16), 9, 9), 1)
  expect generate(in_box(convex(17), 9, 9), 1) fails Impossible { reason: :box_too_small, .. }

  expect generate(in_box(convex(7), 1000, 2), 1) fails Impossible { reason: :box_too_small, .. }
}

test "a request that uses up its budget says so, and a larger budget can meet it" {
  request = in_box(convex(48), 49, 49)
  var given_up = 0
  for seed in 0..40 {
    expect_met(request, seed)
    _ = generate(Request { ..request, attempts: 1 }, seed) catch OutOfAttempts(problem) {
      expect problem.attempts == 1
      given_up += 1
      continue
    }
  }

  expect 0 < given_up < 40
}

test "a star needs room for its center" (seed: Int) {
  expect_met(in_box(star(3), 2, 2), seed)
  expect generate(in_box(star(3), 9, 1), seed) fails Impossible { reason: :box_too_small, .. }
}

test "a star can use a quarter of the box's points" {
  expect_met(in_box(star(100), 19, 19), each(0..5))
}

test "a general polygon can use a third of the box's points" {
  expect_met(in_box(general(300), 29, 29), each(0..3))
}

test "a general polygon can be drawn in a thin box" {
  expect_met(in_box(general(200), 5000, 3), each(0..3))
  expect_met(in_box(general(200), 3, 5000), 1)
}

test "a right-angled polygon has an even number of corners" {
  expect generate(in_box(right_angled(each(3, 7)), 9, 9), 1) fails Impossible {
    reason: :odd_corners,
    ..,
  }
}

test "a right-angled polygon has four more outward corners than inward ones" (
  pairs: Between<2, 20>,
  seed: Int,
) {
  polygon = generate(in_box(right_angled(2 * pairs), 50, 50), seed)
  expect polygon.outline.inward_corners == pairs - 2
}

test "a right-angled polygon can be drawn in a crowded or thin box" {
  (vertices, width, height) =
    each((4, 1, 1), (6, 2, 2), (12, 3, 3), (400, 29, 29), (200, 5000, 2), (200, 2, 5000))
  expect_met(in_box(right_angled(vertices), width, height), each(0..3))
}

test "a strip that's one step wide has no room for a notch" {
  expect generate(in_box(right_angled(6), 99, 1), 1) fails Impossible { reason: :box_too_small, .. }
}
