import ../tests/plain
import ../tests/samples { high, low }

test "distance agrees with the plain version, for every point and wall on a 5 by 5 grid" {
  points = List.filled_by(25, i => Point { x: i % 5, y: i / 5 })
  halves = each(0..13)
  for wall in points.flat_map(from => points.map(to => Segment { from, to })) {
    for point in points {
      is_nearer = plain.is_nearer(point, wall.from, wall.to, halves)
      expect Gap { halves }.fits_beside(point, wall) == not is_nearer
    }
  }
}

test "the widest gap that fits agrees with the plain version, anywhere on the grid" (
  point: Point,
  wall: Segment,
) {
  var halves = 0
  for bit in reverse 0..34 {
    if Gap { halves: halves + (1 << bit) }.fits_beside(point, wall) { halves += 1 << bit }
  }

  expect not plain.is_nearer(point, wall.from, wall.to, halves)
  if halves < (1 << 34) - 1 {
    expect plain.is_nearer(point, wall.from, wall.to, halves + 1)
  }
}

test "exactly the gap is enough, beside a slope across the grid" {
  step = 1_000_000_000
  wall = Segment {
    from: Point { x: low, y: low },
    to: Point { x: low + 4 * step, y: low + 3 * step },
  }

  point = Point { x: low + step, y: low + 2 * step }
  expect whole(step).fits_beside(point, wall)
  expect not half_of(2 * step + 1).fits_beside(point, wall)
}

// The diagonal's length is irrational, and this corner is 3,037,000,499.27 from it.
test "the grid's corner is measured from its diagonal" {
  diagonal = Segment { from: Point { x: low, y: low }, to: Point { x: high, y: high } }
  expect half_of(6_074_000_998).fits_beside(Point { x: low, y: high }, diagonal)
  expect not half_of(6_074_000_999).fits_beside(Point { x: low, y: high }, diagonal)
}
