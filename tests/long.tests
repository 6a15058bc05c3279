// Holes in a box that's much longer one way than the other.
import polygons { Bounds, Kind, Request, Shape, generate }
import ./judge { expect_met }

const rectangle = Shape { kind: :right_angled, vertices: 4 }

fn strip(length: Int, across: Int, is_upright: Bool) -> Bounds {
  if is_upright { Bounds.sized(across, length) } else { Bounds.sized(length, across) }
}

test "a hole that only fits by being long is found" {
  set_time_limit(120s)
  hole = Shape { kind: each(Kind.star, Kind.right_angled, Kind.general), vertices: 1_000 }
  bounds = strip(100_000, 20, each(false, true))
  expect_met(Request { outline: rectangle, holes: [hole], bounds }, each(0..10))
}

test "so is one that has to be thousands of times as long as it's high" {
  hole = Shape { ..rectangle, vertices: 50_004, collinear: 50_000 }
  bounds = strip(2_000_000_000, 6, each(false, true))
  polygon = generate(Request { outline: rectangle, holes: [hole], bounds, attempts: 1 }, 0)
  expect polygon.holes[0].points.size == 50_004
}
