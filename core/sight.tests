import ../tests/plain

test "sight agrees with the plain version, from every point near a ring and either way round" {
  pairs: List<(Int, Int)> = each(
    [(0, 0), (4, 0), (8, 0), (8, 8), (4, 4), (0, 8)],
    [(0, 0), (8, 0), (8, 3), (3, 3), (3, 8), (0, 8)],
    [(0, 0), (4, 2), (8, 0), (6, 4), (8, 8), (4, 6), (0, 8), (2, 4)],
    [(0, 4), (8, 0), (5, 8)],
  )

  ring = plain.points_of(pairs)
  grid = List.filled_by(11 * 11, i => Point { x: i % 11 - 1, y: i / 11 - 1 })
  centers = grid.filter(point => plain.sees_every_vertex(point, ring))
  expect not centers.is_empty()
  expect grid.filter(point => can_see_all(point, ring)) == centers
  expect grid.filter(point => can_see_all(point, ring.reversed())) == centers
}

test "a ring that goes around twice hides part of itself" {
  pentagram = plain.points_of([(0, 10), (-6, -8), (10, 3), (-10, 3), (6, -8)])
  expect not can_see_all(Point { x: 0, y: 0 }, pentagram)
}
