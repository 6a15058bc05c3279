// Why the exact tests show that two segments have no point in common.
part of geometry

// One segment is strictly on one side of a line, and no part of the other is on that side.
pub spec fn is_cut_off(line: Segment, one: Segment, other: Segment) -> Bool {
  a = cross(line.from, line.to, other.from)
  b = cross(line.from, line.to, other.to)
  (is_left_of(one, line) and a <= 0 and b <= 0) or (is_right_of(one, line) and a >= 0 and b >= 0)
}

pub proof fn line_separates(line: Segment, one: Segment, other: Segment) {
  claim if is_cut_off(line, one, other) or is_cut_off(line, other, one) { are_apart(one, other) }

  prove every places: Places {
    if meet_at(one, other, places) {
      not is_cut_off(line, one, other) and not is_cut_off(line, other, one)
    }
  } by {
    common_point(line, one, other, places)
  }
}

// A point's distance from a line is the same, whichever segment it's worked out from.
proof fn common_point(line: Segment, one: Segment, other: Segment, places: Places) {
  require meet_at(one, other, places)
  claim not is_cut_off(line, one, other) and not is_cut_off(line, other, one)

  Places { s, t, q } = places
  a = cross(line.from, line.to, one.from)
  b = cross(line.from, line.to, one.to)
  c = cross(line.from, line.to, other.from)
  d = cross(line.from, line.to, other.to)
  prove (q - s) * a + s * b == (q - t) * c + t * d
}

proof fn boxes_separate(one: Segment, other: Segment) {
  claim if not one.bounds().overlaps(other.bounds()) { are_apart(one, other) }
}

// The segment reaches or crosses the line, and doesn't lie along it.
pub spec fn straddles(segment: Segment, line: Segment) -> Bool {
  a = cross(line.from, line.to, segment.from)
  b = cross(line.from, line.to, segment.to)
  a != b and (a <= 0 <= b or b <= 0 <= a)
}

pub proof fn straddling_segments_meet(one: Segment, other: Segment) {
  claim if straddles(one, other) and straddles(other, one) { not are_apart(one, other) }

  if straddles(one, other) and straddles(other, one) {
    s = cross(other.from, other.to, one.from)
    t = -cross(one.from, one.to, other.from)
    q = s - cross(other.from, other.to, one.to)
    if q > 0 {
      prove meet_at(one, other, Places { s, t, q })
    } else {
      prove meet_at(one, other, Places { s: -s, t: -t, q: -q })
    }
  }
}
