// Why the exact tests on a corner agree with their definitions.
part of rings

proof fn between_by_direction(vertex: Corner) {
  claim lies_between(vertex)
    == (cross(vertex.before, vertex.at, vertex.after) == 0 and dot_of_arms(vertex) < 0)

  Corner { before, at, after } = vertex
  prove cross(before, at, after) == -cross(before, after, at)
}

// Every grid point's distance from the line is a multiple of the gcd, and some point's is the gcd.
proof fn least_miss_is_gcd(vertex: Corner) {
  spec run = vertex.after.x - vertex.before.x
  spec rise = vertex.after.y - vertex.before.y
  spec least = run.abs().gcd(rise.abs())
  claim miss(vertex) == cross(vertex.before, vertex.at, vertex.after).abs()
  claim barely_misses(vertex) == (miss(vertex) > 0 and miss(vertex) == least)

  Corner { before, at, after } = vertex
  if run != 0 or rise != 0 {
    prove every point: GridPoint { not (0 < distance_from_line(point, before, after) < least) } by {
      combination_is_not_smaller(run, rise, point.y - before.y, before.x - point.x, least)
    }

    (u, v) = bezout(run.abs(), rise.abs())
    closest = GridPoint {
      x: before.x - if rise < 0 { -v } else { v },
      y: before.y + if run < 0 { -u } else { u },
    }

    prove euclid(run.abs(), rise.abs()) <= least
    prove distance_from_line(closest, before, after) == euclid(run.abs(), rise.abs())
  }
}

proof fn combination_is_not_smaller(a: Int, b: Int, u: Int, v: Int, divisor: Int) {
  require divisor > 0, a.abs() % divisor == 0, b.abs() % divisor == 0
  claim not (0 < (a * u + b * v).abs() < divisor)

  prove a == a / divisor * divisor and b == b / divisor * divisor
  prove a * u + b * v == (a / divisor * u + b / divisor * v) * divisor
}

spec fn euclid(a: Int, b: Int) -> Int {
  require a >= 0, b >= 0, a + b > 0
  decreases b
  claim result > 0 and a % result == 0 and b % result == 0

  if b == 0 { a } else { euclid(b, a % b) }
}

// Returns the multiples of a and b that add up to their gcd.
spec fn bezout(a: Int, b: Int) -> (Int, Int) {
  require a >= 0, b >= 0, a + b > 0
  decreases b
  claim a * result.0 + b * result.1 == euclid(a, b)

  if b == 0 { return (1, 0) }
  (u, v) = bezout(b, a % b)
  (v, u - a / b * v)
}
