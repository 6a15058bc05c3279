// Why the exact tests show that two segments have no point in common.
part of geometry

// One segment is strictly on one side of a line, and no part of the other is on that side.
pub spec fn is_cut_off(line: Segment, one: Segment, other: Segment) -> Bool {
  a = cross(line.from, line.to, other.from)
  b = cross(line.from, line.to, other.to)
  (is_left_of(one, line) and a <= 0 and b <= 0) or (is_right_of(one, line) and a >= 0 and b >= 0)
}

pub proof fn line_separates(line: Segment, one: Segment, other: Segment) {
  claim if is_cut_off(line, one, other) or is_cut_off(line, other, one) { are_apart(one, other) }

  prove every places: Places {
    if meet_at(one, other, places) {
      not is_cut_off(line, one, other) and not is_cut_off(line, other, one)
    }
  } by {
    common_point(line, one, other, places)
  }
}

// A point's distance from a line is the same, whichever segment it's worked out from.
proof fn common_point(line: Segment, one: Segment, other: Segment, places: Places) {
  require meet_at(one, other, places)
  claim not is_cut_off(line, one, other) and not is_cut_off(line, other, one)

  Places { s, t, q } = places
  a = cross(line.from, line.to, one.from)
  b = cross(line.from, line.to, one.to)
  c = cross(line.from, line.to, other.from)
  d = cross(line.from, line.to, other.to)
  prove (q - s) * a + s * b == (q - t) * c + t * d
  mix_keeps_sign(a, b, s, q)
  mix_keeps_sign(c, d, t, q)
}

proof fn mix_keeps_sign(a: Int, b: Int, s: Int, q: Int) {
  require q > 0, 0 <= s <= q

  spec mix = (q - s) * a + s * b
  claim if a > 0 and b > 0 { mix > 0 }
  claim if a < 0 and b < 0 { mix < 0 }
  claim if a >= 0 and b >= 0 { mix >= 0 }
  claim if a <= 0 and b <= 0 { mix <= 0 }
}

proof fn boxes_separate(one: Segment, other: Segment) {
  claim if not one.bounds().overlaps(other.bounds()) { are_apart(one, other) }
}

proof fn apart_is_mutual(one: Segment, other: Segment) {
  claim if are_apart(one, other) { are_apart(other, one) }

  prove every places: Places {
    meet_at(other, one, places)
      == meet_at(one, other, Places { s: places.t, t: places.s, q: places.q })
  }
}
