// A game's level has an outline, holes and a clearance all at once.
import polygons { Bounds, Kind, Request, Shape, generate }
import ./judge

test "levels of every kind are varied, dented and large" {
  set_time_limit(120s)
  kind = each(Kind.all)
  request = Request {
    outline: Shape { kind, vertices: 24 },
    holes: List.filled(4, Shape { kind, vertices: 4 }),
    bounds: Bounds.sized(640, 480),
    clearance: 16,
  }

  levels = List.filled_by(100, seed => generate(request, seed))
  for level in levels { expect judge.fault(request, level) == none }

  // They're sorted, since the same ring could start at another vertex.
  expect Set.of(levels.map(level => level.outline.points.sorted_by(at => (at.x, at.y)))).size == 100
  expect levels.sum(level => level.outline.twice_area) >= 100 * 2 * 640 * 480 / 4
  if kind != :convex {
    expect levels.sum(level => level.outline.inward_corners) >= 100 * 6
  }
}
