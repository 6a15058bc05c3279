// Holes in a box that's much longer one way than the other.
import polygons { Bounds, Kind, Request, Shape, generate }
import ./judge { expect_met }

const rectangle = Shape { kind: :right_angled, vertices: 4 }
const small = Shape { kind: :convex, vertices: 4 }

fn strip(length: Int, across: Int, is_upright: Bool) -> Bounds {
  if is_upright { Bounds.sized(across, length) } else { Bounds.sized(length, across) }
}

test "a hole that only fits by being long is found" {
  set_time_limit(120s)
  hole = Shape { kind: each(Kind.star, Kind.right_angled, Kind.general), vertices: 1_000 }
  bounds = strip(100_000, 20, each(false, true))
  expect_met(Request { outline: rectangle, holes: [hole], bounds }, each(0..10))
}

test "so is one that has to be thousands of times as long as it's high" {
  hole = Shape { ..rectangle, vertices: 50_004, collinear: 50_000 }
  bounds = strip(2_000_000_000, 6, each(false, true))
  polygon = generate(Request { outline: rectangle, holes: [hole], bounds, attempts: 1 }, 0)
  expect polygon.holes[0].points.size == 50_004
}

// A larger budget would give the same polygon, and only make a failure slow.
test "a crowded strip has room for 1,000 small holes" {
  set_time_limit(120s)
  bounds = strip(20_000, 20, each(false, true))
  request = Request { outline: rectangle, holes: List.filled(1_000, small), bounds, attempts: 2 }
  expect generate(request, each(0..10)).holes.size == 1_000
}

type Across = Int where 12 <= it <= 400
type Pairs = Int where 2 <= it <= 4

// The box's area is the same each time, at 400 for each hole. At 400 across, it's a square.
test "a box of any length has room for the holes that a square does" (
  kind: Kind,
  pairs: Pairs,
  across: Across,
  is_upright: Bool,
  seed: Int,
) {
  set_time_limit(120s)
  holes = List.filled(400, Shape { kind, vertices: 2 * pairs })
  bounds = strip(160_000 / across, across, is_upright)
  expect generate(Request { outline: rectangle, holes, bounds, attempts: 2 }, seed).holes.size
    == 400
}
