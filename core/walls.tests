import ../tests/plain

fn square(low: Int, high: Int) -> List<Point> {
  plain.points_of([(low, low), (high, low), (high, high), (low, high)])
}

test "exactly the clearance is enough, within a ring and between two" {
  expect have_clearance([square(0, 16)], distance.whole(16))
  expect not have_clearance([square(0, 16)], distance.whole(17))
  expect have_clearance([square(0, 48), square(16, 32)], distance.whole(16))
  expect not have_clearance([square(0, 47), square(16, 32)], distance.whole(16))
}

test "a collinear vertex isn't a corner, but one that barely turns is" {
  straight = plain.points_of([(1, 0), (2, 0), (99, 0), (99, 99), (0, 99), (0, 0)])
  expect have_clearance([straight], distance.whole(99))

  bent = plain.points_of([(49, 1), (99, 2), (99, 99), (0, 99), (0, 0)])
  expect not have_clearance([bent], distance.whole(51))
}

// Two rows of teeth that nearly mesh, with enough walls to be split several times.
fn jaws() -> List<Point> {
  lower = List.filled_by(40, i => Point { x: 10 * i, y: i % 2 * 30 })
  lower + lower.map(point => Point { ..point, y: point.y + 20 }).reversed()
}

test "splitting finds what testing every pair does, wherever a vertex is moved" {
  var clear = 0, narrow = 0
  for index in 0..jaws().size {
    for (dx, dy) in [(0, 1), (0, -4), (1, 0), (-2, 2), (0, 9), (170, 0), (-250, -40)] {
      var ring = jaws()
      ring[index] = Point { x: ring[index].x + dx, y: ring[index].y + dy }
      is_roomy = have_clearance([ring], distance.whole(5))
      expect is_roomy == not plain.has_narrow_gap([ring], 5)
      if is_roomy { clear += 1 } else { narrow += 1 }
    }
  }

  expect clear > 50 and narrow > 50
}

type Small = Int where 0 <= it <= 20

test "the check of clearance agrees with the plain version on any rings" (
  lists: List<List<(Small, Small)>>,
  clearance: Small,
) {
  all_rings = lists.map(list => list.map(((x, y)) => Point { x, y }))
  expect have_clearance(all_rings, distance.whole(clearance))
    == not plain.has_narrow_gap(all_rings, clearance)
}
