// A hole is typically about as wide as it's high, in any box, and is only long if it has to be.
import polygons { Bounds, Kind, Point, Request, Shape, generate }
import ./judge { expect_met }
import ./samples { Between, rectangle, small_hole, strip, vast, with_features }

// Returns the smallest upright box around each hole of the first few seeds.
fn hole_boxes(request: Request, seeds: Int, first_seed: Int = 0) -> List<Bounds> {
  made = List.filled_by(seeds, index => generate(request, first_seed +% index))
  made.flat_map(polygon => polygon.holes.map(hole => box_around(hole.points)))
}

fn box_around(points: [Point]) -> Bounds {
  xs = points.map(point => point.x).sorted()
  ys = points.map(point => point.y).sorted()
  Bounds { min_x: xs[0], min_y: ys[0], max_x: xs[xs.size - 1], max_y: ys[ys.size - 1] }
}

// The share of the boxes that are no more than 4 times as long one way as the other.
fn percent_squat(boxes: [Bounds]) -> Int {
  squat = boxes.count(box => box.width() <= 4 * box.height() and box.height() <= 4 * box.width())
  100 * squat / boxes.size
}

const scrolling = [Bounds.sized(6_400, 480), Bounds.sized(64_000, 480), Bounds.sized(480, 64_000)]

fn level(hole: Shape, bounds: Bounds) -> Request {
  Request { outline: rectangle, holes: List.filled(20, hole), bounds, clearance: 16 }
}

test "a scrolling level's holes are squat, large, varied and scattered" {
  bounds = scrolling[each(0..3)]
  boxes = hole_boxes(level(small_hole, bounds), 100)
  expect boxes.size == 2_000 and percent_squat(boxes) >= 80
  for sizes in [boxes.map(box => box.width()).sorted(), boxes.map(box => box.height()).sorted()] {
    expect sizes[999] >= 40
    expect sizes[1_800] >= sizes[200] * 3 / 2
  }

  quarters = boxes.map(box => if bounds.width() > bounds.height() {
    2 * (box.min_x + box.max_x) / bounds.width()
  } else {
    2 * (box.min_y + box.max_y) / bounds.height()
  })

  for quarter in 0..4 { expect quarters.count(other => other == quarter) >= 200 }
}

test "a scrolling level's holes of every kind are squat" {
  set_time_limit(120s)
  request = level(Shape { kind: each(Kind.all), vertices: 8 }, scrolling[each(0..3)])
  expect percent_squat(hole_boxes(request, 100)) >= 80
}

// Features make many draws fail by chance, which is no reason for a hole to be long.
test "holes with room to be squat typically are, in any outline and box" (
  kinds: (Kind, Kind),
  has_features: Bool,
  count: Between<1, 40>,
  tenfolds: Between<0, 6>,
  is_upright: Bool,
  has_clearance: Bool,
  seed: Int,
) {
  set_time_limit(120s)
  kind = kinds.1
  hole = if not has_features {
    Shape { kind, vertices: 8 }
  } else if kind == :general and not has_clearance {
    Shape { kind, vertices: 24, needles: 10 }
  } else {
    with_features(Shape { kind, vertices: 12 }, collinear: 2, nearly_collinear: 2)
  }

  request = Request {
    outline: Shape { kind: kinds.0, vertices: 24 },
    holes: List.filled(count, hole),
    bounds: strip(2_000 * 10.pow(tenfolds), 2_000, is_upright),
    clearance: if has_clearance { 8 } else { 0 },
  }

  expect percent_squat(hole_boxes(request, 100.ceil_div(count), seed)) >= 80
}

test "a hole that only fits by being long is found" {
  set_time_limit(120s)
  hole = Shape { kind: each(Kind.star, Kind.right_angled, Kind.general), vertices: 1_000 }
  bounds = strip(100_000, 20, each(false, true))
  expect_met(Request { outline: rectangle, holes: [hole], bounds }, each(0..10))
}

test "a hole that has to be thousands of times as long as it's high is found" {
  hole = Shape { ..rectangle, vertices: 50_004, collinear: 50_000 }
  bounds = strip(vast, 6, each(false, true))
  polygon = generate(Request { outline: rectangle, holes: [hole], bounds, attempts: 1 }, 0)
  expect polygon.holes[0].points.size == 50_004
}
