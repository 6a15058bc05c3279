// Asks for very large and very crowded polygons with a clearance. The package checks each one that
// it returns, so this only has to see that none is given up on, or is slow.
import polygons { Bounds, Kind, Request, Shape }
import ../tests/samples { whole_grid }

// README.md says that these fit in 1,000 by 1,000. The counts are in the order of the kinds.
const capacities = [
  (8, [220, 1_200, 6_000, 7_500]),
  (16, [150, 500, 1_700, 1_900]),
  (50, [50, 100, 220, 220]),
]

fn main() {
  for index, kind in Kind.all {
    huge = Request {
      outline: Shape { kind, vertices: 100_000 },
      bounds: whole_grid,
      clearance: 1_000,
      spots: 100,
    }

    if time_to_draw(huge) > 10s { panic("100,000 vertices took over 10 seconds") }
    _ = time_to_draw(Request { ..huge, outline: Shape { kind, vertices: 24 }, spots: 1_000_000 })

    for (clearance, counts) in capacities {
      outline = Shape { kind, vertices: counts[index] }
      _ = time_to_draw(Request { outline, bounds: Bounds.sized(1_000, 1_000), clearance })
    }
  }
}

fn time_to_draw(request: Request) -> Duration {
  start = Clock.monotonic()
  polygon = polygons.generate(request, 0)
  took = Clock.monotonic() - start
  Console.print(
    "{request.outline.kind.name}: {polygon.outline.points.size} vertices, {polygon.spots.size} spots, in {took}"
  )
  took
}
