// A game's level has an outline, holes, a clearance and spots all at once.
import polygons { Bounds, Kind, Request, Shape, generate }
import ./judge
import ./samples { small_hole }

test "levels of every kind are varied, dented and large" {
  set_time_limit(120s)
  kind = each(Kind.all)
  request = Request {
    outline: Shape { kind, vertices: 24 },
    holes: List.filled(4, Shape { kind, vertices: 4 }),
    bounds: Bounds.sized(640, 480),
    clearance: 16,
    spots: 10,
  }

  levels = List.filled_by(100, seed => generate(request, seed))
  for level in levels { expect judge.fault(request, level) == none }

  // They're sorted, since the same ring could start at another vertex.
  expect Set.of(levels.map(level => level.outline.points.sorted_by(at => (at.x, at.y)))).size == 100
  expect levels.sum(level => level.outline.twice_area) >= 100 * 2 * 640 * 480 / 4
  if kind != :convex {
    expect levels.sum(level => level.outline.inward_corners) >= 100 * 6
  }

  spots = levels.flat_map(level => level.spots)
  for (left, bottom) in [(0, 0), (320, 0), (0, 240), (320, 240)] {
    expect spots.count(spot => left < spot.x < left + 320 and bottom < spot.y < bottom + 240) >= 100
  }
}

test "crowded levels and long ones are found for every seed" {
  set_time_limit(120s)
  (kind, holes, width) = each(
    (Kind.convex, 40, 640),
    (Kind.star, 40, 640),
    (Kind.right_angled, 40, 640),
    (Kind.convex, 20, 6_400),
    (Kind.star, 20, 6_400),
    (Kind.right_angled, 20, 6_400),
    (Kind.general, 20, 6_400),
  )

  request = Request {
    outline: Shape { kind, vertices: 24 },
    holes: List.filled(holes, small_hole),
    bounds: Bounds.sized(width, 480),
    clearance: 16,
    spots: 10,
  }

  for seed in 0..100 { judge.expect_met(request, seed) }
}
