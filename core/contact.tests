import ../tests/plain

fn square(x: Int, y: Int) -> List<Point> {
  plain.points_of([(x, y), (x + 2, y), (x + 2, y + 2), (x, y + 2)])
}

test "a ring may not cross or touch itself" {
  expect is_free_of_contact([square(0, 0)])
  expect not is_free_of_contact([plain.points_of([(0, 0), (2, 2), (2, 0), (0, 2)])])
  expect not is_free_of_contact([plain.points_of([(0, 0), (4, 0), (4, 4), (2, 0), (0, 4)])])
}

test "two rings may not share even a corner" {
  expect is_free_of_contact([square(0, 0), square(3, 2)])
  expect not is_free_of_contact([square(0, 0), square(2, 2)])
}

// A ring with two rows of teeth that nearly mesh. It has enough edges to be split several times.
fn jaws() -> List<Point> {
  lower = List.filled_by(40, x => Point { x, y: x % 2 * 3 })
  upper = List.filled_by(40, x => Point { x, y: x % 2 * 3 + 1 })
  lower + upper.reversed()
}

test "splitting finds what testing every pair does, wherever a vertex is moved" {
  var clear = 0, touching = 0
  for index in 0..jaws().size {
    for (dx, dy) in [(0, 1), (0, -1), (1, 0), (-1, 2), (0, 4), (17, 0), (-25, -4)] {
      var ring = jaws()
      ring[index] = Point { x: ring[index].x + dx, y: ring[index].y + dy }
      is_clear = is_free_of_contact([ring])
      expect is_clear == not plain.has_contact([ring])
      if is_clear { clear += 1 } else { touching += 1 }
    }
  }

  expect clear > 50 and touching > 50
}

type Small = Int where 0 <= it <= 7

test "the search for contact agrees with the plain version on any rings" (
  lists: List<List<(Small, Small)>>,
) {
  all_rings = lists.map(pairs_in_ring => pairs_in_ring.map(pair => Point { x: pair.0, y: pair.1 }))
  expect is_free_of_contact(all_rings) == not plain.has_contact(all_rings)
}
