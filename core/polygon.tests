import ../tests/plain

fn square(low: Int, high: Int) -> List<Point> {
  plain.points_of([(low, low), (high, low), (high, high), (low, high)])
}

fn hole(low: Int, high: Int) -> List<Point> { square(low, high).reversed() }

fn assemble_rings(outer: [Point], inner: [List<Point>]) -> Polygon? {
  assemble(Drawing { points: outer }, inner.map(points => Drawing { points }))
}

test "a polygon has its area, less its holes, and each outline has its own inward corners" {
  outer = plain.points_of([(0, 0), (5, 0), (10, 0), (10, 10), (5, 9), (0, 10)])
  dart = plain.points_of([(4, 4), (6, 8), (8, 4), (6, 5)])
  made = assemble_rings(outer, [hole(1, 3), dart]) else panic("it's valid")
  expect made.outline.twice_area == 190 and made.outline.inward_corners == 1
  expect made.holes.map(each_hole => each_hole.twice_area) == [8, 12]
  expect made.holes.map(each_hole => each_hole.inward_corners) == [0, 1]
  expect made.twice_area == 170
}

test "a ring that isn't simple is refused" {
  expect assemble_rings([], []) is none
  expect assemble_rings(plain.points_of([(0, 0), (1, 1), (2, 2)]), []) is none
  expect assemble_rings(plain.points_of([(0, 0), (4, 0), (4, 0), (0, 4)]), []) is none
  expect assemble_rings(plain.points_of([(0, 0), (4, 0), (2, 0), (0, 4)]), []) is none
  expect assemble_rings(plain.points_of([(0, 0), (9, 0), (1, 3), (3, 3)]), []) is none
}

test "a ring that runs the wrong way is refused" {
  expect assemble_rings(hole(0, 9), []) is none
  expect assemble_rings(square(0, 9), [square(1, 2)]) is none
}

test "a hole has to be strictly inside" {
  expect assemble_rings(square(0, 3), [hole(1, 2)]) is not none
  expect assemble_rings(square(0, 9), [hole(0, 2)]) is none
  expect assemble_rings(square(0, 9), [hole(10, 12)]) is none
  expect assemble_rings(square(0, 9), [hole(-1, 10)]) is none
}

test "holes may not touch, or hold each other" {
  expect assemble_rings(square(0, 9), [hole(1, 3), hole(4, 5)]) is not none
  expect assemble_rings(square(0, 9), [hole(1, 3), hole(3, 5)]) is none
  expect assemble_rings(square(0, 9), [hole(1, 8), hole(3, 5)]) is none
  expect assemble_rings(square(0, 9), [hole(3, 5), hole(1, 8)]) is none
}

fn can_stand(spots: [Point]) -> Bool {
  assemble(Drawing { points: square(0, 9) }, [Drawing { points: hole(3, 6) }], spots) is not none
}

test "a spot has to be strictly inside the outline, and strictly outside the holes" {
  x = each(-1..11)
  y = each(-1..11)
  expect can_stand([Point { x, y }])
    == (0 < x < 9 and 0 < y < 9 and not (3 <= x <= 6 and 3 <= y <= 6))
}

test "no spot may be repeated" {
  expect can_stand(plain.points_of([(1, 1), (1, 2), (2, 1)]))
  expect not can_stand(plain.points_of([(1, 1), (1, 2), (1, 1)]))
}

// Pick's theorem gets the area by counting grid points, and has nothing in common with the formula.
test "every quadrilateral on a 3 by 3 grid that's accepted obeys Pick's theorem" {
  grid = List.filled_by(9, i => Point { x: i % 3, y: i / 3 })
  var accepted = 0
  for code in 0..9.pow(4) {
    ring = List.filled_by(4, i => grid[code / 9.pow(i) % 9])
    made = assemble_rings(ring, []) else continue
    rest = grid.filter(
      point => not [0, 1, 2, 3].any(i => plain.lies_on(point, ring[i], ring[(i + 1) % 4]))
    )
    inside = rest.count(point => plain.is_inside(point, ring))
    expect made.twice_area == 2 * inside + (9 - rest.size) - 2
    accepted += 1
  }

  // There are 94 true quadrilaterals and 48 triangles with a straight corner, from 4 starts each.
  expect accepted == (94 + 48) * 4
}
