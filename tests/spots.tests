// The spots are in the solid part, and leave room for a player on each.
import polygons { Bounds, Kind, OutOfAttempts, Point, Request, Shape, generate }
import ./judge { expect_met }
import ./plain
import ./samples { convex, in_box, rectangle, right_angled, star, vast, whole_grid }

test "the one place to stand is found" {
  side = each(16, vast)
  polygon = generate(in_box(rectangle, side, side, clearance: side, spots: 1), each(0..100))
  expect polygon.twice_area == 2 * i128(side) * side
  expect polygon.spots == plain.points_of([(side / 2, side / 2)])
}

test "places to stand are found down a long corridor that's just wide enough" {
  expect_met(in_box(rectangle, vast, 100_000_000, clearance: 100_000_000, spots: 3), 1)
  too_odd = Request {
    ..in_box(rectangle, vast, 100_000_001, clearance: 100_000_001, spots: 1),
    attempts: 2,
  }

  expect generate(too_odd, 1) fails OutOfAttempts { part: :spots, attempts: 2 }
}

// README.md warns of this, since the spots do fit.
test "a huge corridor that's just wide enough is given up on, and a slightly wider one isn't" {
  set_time_limit(120s)
  seed = each(0..3)
  exact = in_box(rectangle, vast, 1_000_000, clearance: 1_000_000, spots: 700)
  expect generate(exact, seed) fails OutOfAttempts { part: :spots, attempts: 100 }
  expect_met(Request { ..exact, bounds: Bounds.sized(vast, 1_001_000) }, seed)
}

const holed_star = in_box(star(12), 640, 480, holes: [right_angled(6)])

test "spots don't change a seed's polygon, unless it's a star with no room at its center" {
  seed = each(0..100)
  (clearance, spots) = each((0, 50), (16, 10))
  outline = Shape { kind: each(Kind.all), vertices: 12 }
  request = Request { ..holed_star, outline, clearance, spots }
  polygon = generate(request, seed)
  expect judge.fault(request, polygon) == none

  bare = generate(Request { ..request, spots: 0 }, seed)
  rings: List<List<Point>> = [bare.outline.points, bare.holes[0].points]
  if bare.outline.center is some(center) and not plain.can_stand(center, rings, clearance) {
    expect polygon.outline.points != bare.outline.points
    return
  }

  expect polygon.outline.points == bare.outline.points
  expect polygon.holes[0].points == bare.holes[0].points
}

test "spots are spread evenly over the solid part" {
  request = Request { ..holed_star, spots: 4000 }
  polygon = generate(request, each(0..3))
  rings: List<List<Point>> = [polygon.outline.points, polygon.holes[0].points]

  // Each of 16 parts of the box gets its share, as judged by every eighth grid point.
  solid = List
    .filled_by(80 * 60, i => Point { x: i % 80 * 8 + 4, y: i / 80 * 8 + 4 })
    .filter(point => plain.can_stand(point, rings, 0))
  for part in 0..16 {
    share = 4000 * solid.count(at => at.x / 160 + at.y / 120 * 4 == part) / solid.size
    found = polygon.spots.count(at => at.x / 160 + at.y / 120 * 4 == part)
    expect (found - share).abs() <= 10 + 4 * share.isqrt()
  }
}

test "a clearance can be a quarter of the grid" {
  request = Request { outline: convex(3), bounds: whole_grid, clearance: 1_000_000_000, spots: 1 }

  expect_met(request, each(0..100))
}
