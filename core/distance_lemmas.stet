// Why the exact tests of distance agree with its definition.
part of distance

spec fn dot(origin: Point, a: Point, b: Point) -> Int {
  (a.x - origin.x) * (b.x - origin.x) + (a.y - origin.y) * (b.y - origin.y)
}

// The nearest point of a wall is one of its ends, or else is straight across from the point.
spec fn nearest_is_away(point: Point, wall: Segment, halves: Int) -> Bool {
  Segment { from, to } = wall
  if dot(from, to, point) <= 0 { return are_spaced(point, from, halves) }
  if dot(from, to, point) >= dot(from, to, to) { return are_spaced(point, to, halves) }
  4 * cross(from, to, point) * cross(from, to, point) >= halves * halves * dot(from, to, to)
}

proof fn nearest_point_decides(point: Point, wall: Segment, halves: Int) {
  claim is_away_from(point, wall, halves) == nearest_is_away(point, wall, halves)

  along = dot(wall.from, wall.to, point)
  length_squared = dot(wall.from, wall.to, wall.to)
  if nearest_is_away(point, wall, halves) {
    prove every place: Place { not is_nearer(point, wall, place, halves) } by {
      no_place_is_nearer(point, wall, place, halves)
    }
  } else if along <= 0 {
    prove is_nearer(point, wall, Place { s: 0, q: 1 }, halves)
  } else if along >= length_squared {
    prove is_nearer(point, wall, Place { s: 1, q: 1 }, halves)
  } else {
    measured_from_line(point, wall, Place { s: along, q: length_squared }, halves)
  }
}

pub proof fn point_is_wall(point: Point, other: Point, halves: Int) {
  claim is_away_from(point, Segment { from: other, to: other }, halves)
    == are_spaced(point, other, halves)

  nearest_point_decides(point, Segment { from: other, to: other }, halves)
}

proof fn no_place_is_nearer(point: Point, wall: Segment, place: Place, halves: Int) {
  require nearest_is_away(point, wall, halves)
  claim not is_nearer(point, wall, place, halves)

  Place { s, q } = place
  Segment { from, to } = wall
  if q > 0 and 0 <= s <= q {
    if dot(from, to, point) <= 0 {
      // The prover can do without this case, but the next is its mirror image.
      measured_from_end(point, wall, place, halves)
    } else if dot(from, to, point) >= dot(from, to, to) {
      measured_from_end(point, Segment { from: to, to: from }, Place { s: q - s, q }, halves)
    } else {
      measured_from_line(point, wall, place, halves)
    }
  }
}

// A wall that leads away from a point only gets further from it.
proof fn measured_from_end(point: Point, wall: Segment, place: Place, halves: Int) {
  require place.q > 0, place.s >= 0, dot(wall.from, wall.to, point) <= 0
  require are_spaced(point, wall.from, halves)
  claim 4 * squared_distance(point, wall, place) >= place.q * place.q * halves * halves

  Place { s, q } = place
  Segment { from, to } = wall
  prove squared_distance(point, wall, place)
    == q * q * dot(from, point, point)
      - 2 * q * s * dot(from, to, point)
      + s * s * dot(from, to, to)
}

// By Pythagoras, no place is nearer than the wall's line is, and the one straight across is as
// near.
proof fn measured_from_line(point: Point, wall: Segment, place: Place, halves: Int) {
  spec across = cross(wall.from, wall.to, point)
  spec length_squared = dot(wall.from, wall.to, wall.to)
  spec past = place.s * length_squared - place.q * dot(wall.from, wall.to, point)
  spec is_line_away = 4 * across * across >= halves * halves * length_squared
  spec is_place_away =
    4 * squared_distance(point, wall, place) >= place.q * place.q * halves * halves

  require place.q > 0, length_squared > 0

  claim if is_line_away or past == 0 { is_place_away == is_line_away }

  hypotenuse(squared_distance(point, wall, place), across, past, length_squared, place.q, halves)
}

proof fn hypotenuse(squared: Int, across: Int, past: Int, scale: Int, q: Int, halves: Int) {
  spec is_line_away = 4 * across * across >= halves * halves * scale

  require q > 0, scale > 0, scale * squared == q * q * across * across + past * past

  claim if is_line_away or past == 0 { (4 * squared >= q * q * halves * halves) == is_line_away }
}

pub spec fn is_far_left(point: Point, line: Segment, halves: Int) -> Bool {
  length = (line.to.x - line.from.x).abs() + (line.to.y - line.from.y).abs()
  2 * cross(line.from, line.to, point) > halves * length
}

// A line parts a point from a wall, if the point isn't on its left and the wall is far to its left.
pub proof fn line_keeps_away(line: Segment, point: Point, wall: Segment, halves: Int) {
  spec is_parted = cross(line.from, line.to, point) <= 0
    and is_far_left(wall.from, line, halves)
    and is_far_left(wall.to, line, halves)

  require halves >= 0

  claim if is_parted { is_away_from(point, wall, halves) }

  if is_parted {
    prove every place: Place { not is_nearer(point, wall, place, halves) } by {
      place_is_far_left(line, point, wall, place, halves)
    }
  }
}

proof fn place_is_far_left(line: Segment, point: Point, wall: Segment, place: Place, halves: Int) {
  require halves >= 0, cross(line.from, line.to, point) <= 0
  require is_far_left(wall.from, line, halves), is_far_left(wall.to, line, halves)
  claim not is_nearer(point, wall, place, halves)

  Place { s, q } = place
  if q > 0 and 0 <= s <= q {
    run = line.to.x - line.from.x
    rise = line.to.y - line.from.y
    x = (q - s) * wall.from.x + s * wall.to.x - q * point.x
    y = (q - s) * wall.from.y + s * wall.to.y - q * point.y
    a = cross(line.from, line.to, wall.from) - cross(line.from, line.to, point)
    b = cross(line.from, line.to, wall.to) - cross(line.from, line.to, point)
    prove run * y - rise * x == (q - s) * a + s * b
    one_axis_is_far(run, rise, 2 * x, 2 * y, q * halves)
  }
}

proof fn one_axis_is_far(run: Int, rise: Int, x: Int, y: Int, limit: Int) {
  require limit >= 0, run * y - rise * x > limit * (run.abs() + rise.abs())
  claim x * x + y * y >= limit * limit

  prove x.abs() > limit or y.abs() > limit
}
