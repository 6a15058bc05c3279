// A request takes memory in proportion to its vertices and spots.
import polygons { Bounds, Kind, Request, Shape, generate }
import tasks

const side = 2_000_000_000
const rectangle = Shape { kind: :right_angled, vertices: 4 }

fn expect_lean(request: Request, seed: Int) {
  items = request.outline.vertices + request.holes.sum(hole => hole.vertices) + request.spots
  limits = tasks.Limits { memory: 1_500 * items }
  expect tasks.isolated(limits, f: () => generate(request, seed).holes.size) == request.holes.size
}

test "a large hole takes little memory" {
  (kind, bounds) = each(
    (Kind.star, Bounds.sized(side, 10_000)),
    (Kind.star, Bounds.sized(10_000, side)),
    (Kind.star, Bounds.sized(10_000, 10_000)),
    (Kind.star, Bounds.sized(side, side)),
    (Kind.right_angled, Bounds.sized(side, 10_000)),
  )

  expect_lean(Request { outline: rectangle, holes: [Shape { kind, vertices: 50_000 }], bounds }, 0)
}
