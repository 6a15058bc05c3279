// A request takes memory in proportion to its vertices and spots.
import polygons { Bounds, Kind, Request, Shape, generate }
import tasks
import ./samples { Between, rectangle, strip, vast, vast_square }

fn expect_lean(request: Request, seed: Int) {
  items = request.outline.vertices + request.holes.sum(hole => hole.vertices) + request.spots
  limits = tasks.Limits { memory: 1_500 * items }
  expect tasks.isolated(limits, f: () => generate(request, seed).holes.size) == request.holes.size
}

test "a large hole takes little memory" {
  (kind, bounds) = each(
    (Kind.star, Bounds.sized(vast, 10_000)),
    (Kind.star, Bounds.sized(10_000, vast)),
    (Kind.star, Bounds.sized(10_000, 10_000)),
    (Kind.star, vast_square),
    (Kind.right_angled, Bounds.sized(vast, 10_000)),
  )

  expect_lean(Request { outline: rectangle, holes: [Shape { kind, vertices: 50_000 }], bounds }, 0)
}

// 16,000 vertices are shared among 1 to 64 holes, in a box from 200 across to a square.
test "any request with holes takes little memory, in any box" (
  kinds: (Kind, Kind),
  doublings: Between<0, 6>,
  tenfolds: Between<0, 7>,
  is_upright: Bool,
  has_players: Bool,
  seed: Int,
) {
  set_time_limit(120s)

  // A thin box has no room for many convex corners, or for many of a star's with a clearance.
  needs_breadth = kinds.1 == :convex or (kinds.1 == :star and has_players)
  across = 200 * 10.pow(if needs_breadth { max(4, tenfolds) } else { tenfolds })
  request = Request {
    outline: Shape { kind: kinds.0, vertices: 12 },
    holes: List.filled(1 << doublings, Shape { kind: kinds.1, vertices: 16_000 >> doublings }),
    bounds: strip(vast, across, is_upright),
    clearance: if has_players { 2 } else { 0 },
    spots: if has_players { 20 } else { 0 },
  }

  expect_lean(request, seed)
}
