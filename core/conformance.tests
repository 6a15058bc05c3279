import ./polygon { Drawing }
import ../tests/plain

// It has one straight corner and one inward corner, and all of it can be seen from (2, 1).
fn crown(center: Point?, spots: [Point] = []) -> Polygon {
  points = plain.points_of([(0, 0), (2, 0), (4, 0), (4, 4), (2, 2), (0, 4)])
  polygon.assemble(Drawing { points, center }, [], spots) else panic("it's valid")
}

fn asking(outline: Shape) -> Request { Request { outline, bounds: Bounds.sized(4, 4) } }

test "the last check refuses a polygon that differs from the request in any way" {
  shape = Shape { kind: :general, vertices: 6, collinear: 1 }
  expect is_met(asking(shape), crown(none))

  for other in [
    Shape { ..shape, vertices: 7 },
    Shape { ..shape, collinear: 0 },
    Shape { ..shape, collinear: 2 },
    Shape { ..shape, nearly_collinear: 1 },
    Shape { ..shape, needles: 1 },
    Shape { ..shape, kind: :convex },
    Shape { ..shape, kind: :right_angled },
  ] {
    expect not is_met(asking(other), crown(none))
  }

  expect not is_met(Request { ..asking(shape), bounds: Bounds.sized(4, 3) }, crown(none))
  expect not is_met(Request { ..asking(shape), holes: [shape] }, crown(none))
}

test "a star's center has to see every edge" {
  wanted = asking(Shape { kind: :star, vertices: 6, collinear: 1 })
  expect is_met(wanted, crown(Point { x: 2, y: 1 }))
  expect not is_met(wanted, crown(Point { x: 1, y: 1 }))
  expect not is_met(wanted, crown(none))
}

test "a star's first spot has to be its center, and another kind's needn't be" {
  star = Shape { kind: :star, vertices: 6, collinear: 1 }
  wanted = Request { ..asking(star), spots: 2 }
  center = Point { x: 2, y: 1 }
  other = Point { x: 1, y: 1 }
  expect is_met(wanted, crown(center, [center, other]))
  expect not is_met(wanted, crown(center, [other, center]))

  general = Request { ..wanted, outline: Shape { ..star, kind: :general } }
  expect is_met(general, crown(center, [other, center]))
}

test "a hole is held to its own shape" {
  outer = Drawing { points: plain.points_of([(0, 0), (4, 0), (4, 4), (0, 4)]) }
  hole = Drawing { points: plain.points_of([(1, 1), (1, 3), (3, 2), (3, 1)]) }
  made = polygon.assemble(outer, [hole]) else panic("it's valid")
  square = Shape { kind: :right_angled, vertices: 4 }
  expect is_met(Request { ..asking(square), holes: [Shape { kind: :convex, vertices: 4 }] }, made)
  expect not is_met(Request { ..asking(square), holes: [square] }, made)
}

// The crown's inward corner is 2 from three of its walls.
test "the last check refuses a polygon with too little clearance" {
  wanted = asking(Shape { kind: :general, vertices: 6, collinear: 1 })
  expect is_met(Request { ..wanted, clearance: 2 }, crown(none))
  expect not is_met(Request { ..wanted, clearance: 3 }, crown(none))
}

fn room_with(spots: [(Int, Int)]) -> Polygon {
  outer = Drawing { points: plain.points_of([(0, 0), (30, 0), (30, 30), (0, 30)]) }
  hole = Drawing { points: plain.points_of([(20, 20), (20, 25), (25, 25), (25, 20)]) }
  polygon.assemble(outer, [hole], plain.points_of(spots)) else panic("it's valid")
}

test "the last check refuses spots that are too few, too many or too near anything" {
  square = Shape { kind: :right_angled, vertices: 4 }
  wanted = Request {
    outline: square,
    holes: [square],
    bounds: Bounds.sized(30, 30),
    clearance: 5,
    spots: 2,
  }

  expect is_met(wanted, room_with([(3, 3), (6, 7)]))
  expect is_met(wanted, room_with([(3, 3), (18, 18)]))

  expect not is_met(wanted, room_with([(3, 3)]))
  expect not is_met(wanted, room_with([(3, 3), (6, 7), (15, 15)]))
  expect not is_met(wanted, room_with([(3, 3), (6, 6)]))
  expect not is_met(wanted, room_with([(2, 3), (6, 7)]))
  expect not is_met(wanted, room_with([(3, 3), (18, 19)]))
}
