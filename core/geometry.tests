import ../tests/plain
import ../tests/samples { high, low }

test "segments meet exactly when the plain test says so, for every pair on a 4 by 4 grid" {
  points = List.filled_by(16, i => Point { x: i % 4, y: i / 4 })
  segments = points.flat_map(from => points.map(to => Segment { from, to }))
  for one in segments {
    for other in segments {
      expect one.meets(other) == plain.segments_meet(one.from, one.to, other.from, other.to)
    }
  }
}

test "segments meet exactly when the plain test says so, anywhere on the grid" (
  one: Segment,
  other: Segment,
) {
  expect one.meets(other) == plain.segments_meet(one.from, one.to, other.from, other.to)
}

test "a miss that's too narrow for a float is still a miss" {
  long = Segment { from: Point { x: low, y: low }, to: Point { x: high, y: high - 1 } }
  beside = Point { x: high - 1, y: high - 2 }
  expect turn(long.from, long.to, beside) == -1
  expect not long.meets(Segment { from: beside, to: Point { x: high, y: low } })
  expect long.meets(Segment { from: beside, to: Point { x: low, y: high } })
}
