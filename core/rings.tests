import ../tests/plain
import ../tests/samples { high, low }

// It has a dent at (2, 2), and a straight corner at (2, 0).
fn crown() -> List<Point> {
  plain.points_of([(0, 0), (2, 0), (4, 0), (4, 4), (2, 2), (0, 4)])
}

test "area is signed by the direction of travel" {
  expect twice_signed_area(crown()) == 24
  expect twice_signed_area(crown().reversed()) == -24
}

test "the area of the whole grid doesn't overflow" {
  ring = plain.points_of([(low, low), (high, low), (high, high), (low, high)])
  expect twice_signed_area(ring) == 36_893_488_130_239_234_050
}

test "corners are told apart by their bend" {
  expect count_corners(crown(), each_corner => each_corner.bend() > 0) == 4
  expect count_corners(crown(), each_corner => each_corner.bend() < 0) == 1
  expect count_corners(crown(), each_corner => each_corner.is_straight()) == 1
}

test "a corner that doubles back isn't straight" {
  expect not corner(plain.points_of([(0, 0), (4, 0), (2, 0)]), 1).is_straight()
}

test "a ray through a vertex is counted properly" {
  expect encloses(crown(), Point { x: 1, y: 2 })
  expect not encloses(crown(), Point { x: -1, y: 2 })
  expect not encloses(crown(), Point { x: -1, y: 0 })
  expect not encloses(crown(), Point { x: 2, y: 4 })
}

type Small = Int where 0 <= it <= 6

test "area and enclosure agree with the plain versions" (
  pairs: List<(Small, Small)>,
  x: Small,
  y: Small,
) {
  ring = pairs.map(pair => Point { x: pair.0, y: pair.1 })
  point = Point { x, y }
  expect twice_signed_area(ring) == plain.twice_area(ring)

  for i, a in ring {
    if plain.lies_on(point, a, ring[(i + 1) % ring.size]) { return }
  }

  expect encloses(ring, point) == plain.is_inside(point, ring)
}
