// Decides which requests can be seen to be impossible without trying, and defines a fair refusal.
import ./failures { Impossible, Part, Reason }
import ./geometry { Bounds }
import ./request { Clearance, Request, Shape, feature_count, without_features }

// The most vertices and spots that a polygon and its holes may have together. At 16 bytes each, the
// points alone would fill a 48-bit address space. A few times more would overflow the sizes of the
// lists that the generators work in.
pub const max_vertices = 1 << 44

pub fn refuse_if_impossible(request: Request) {
  claim never panics
  claim terminates
  claim if fails Impossible(why) { is_fair(request, why) }
  claim if succeeds {
    request.outline.vertices >= 3
      and (every hole in request.holes { hole.vertices >= 3 })
      and request.outline.vertices + request.holes.sum(hole => hole.vertices) + request.spots
        <= 1 << 44
  }

  claim if succeeds and request.clearance > 0 {
    request.outline.needles == 0 and every hole in request.holes { hole.needles == 0 }
  }

  claim if succeeds {
    needed = if request.holes.is_empty() { request.clearance } else { 3 * request.clearance }
    needed <= request.bounds.width() and needed <= request.bounds.height()
  }

  claim if succeeds {
    request.spots <= (request.bounds.width() - 1) * (request.bounds.height() - 1)
  }

  Request { bounds, clearance, spots, .. } = request
  if refusal(request.outline, bounds, clearance) is some(reason) {
    fail Impossible { part: :outline, reason }
  }

  var total = i128(request.outline.vertices)
  if total > max_vertices {
    fail Impossible { part: :outline, reason: :too_many_vertices }
  }

  // A hole is as wide as the clearance, and has as much again on each side.
  if not request.holes.is_empty() and clearance > min(bounds.width(), bounds.height()) / 3 {
    fail Impossible { part: :hole(0), reason: :box_too_small }
  }

  // A hole can't reach the box's border, and no two vertices share a point.
  interior = without_border(bounds)
  for index, hole in request.holes {
    invariant 0 <= total <= max_vertices

    part = Part.hole(index)
    if refusal(hole, interior, clearance) is some(reason) { fail Impossible { part, reason } }

    total += hole.vertices
    if total > bounds.point_count() { fail Impossible { part, reason: :box_too_small } }
    if total > max_vertices { fail Impossible { part, reason: :too_many_vertices } }
  }

  if spots > i128(bounds.width() - 1) * i128(bounds.height() - 1) {
    fail Impossible { part: :spots, reason: :box_too_small }
  }

  if total + spots > max_vertices { fail Impossible { part: :spots, reason: :too_many_vertices } }
}

// A box that's too thin to have an inside becomes a single point, which holds no shape either.
fn without_border(bounds: Bounds) -> Bounds {
  if bounds.width() < 2 or bounds.height() < 2 { return Bounds.sized(0, 0) }
  Bounds {
    min_x: bounds.min_x + 1,
    min_y: bounds.min_y + 1,
    max_x: bounds.max_x - 1,
    max_y: bounds.max_y - 1,
  }
}

// Returns a reason only if the shape could never be drawn in the box.
pub fn refusal(shape: Shape, bounds: Bounds, clearance: Clearance = 0) -> Reason? {
  claim if result is some(reason) {
    applies(reason, shape, bounds.max_x - bounds.min_x, bounds.max_y - bounds.min_y, clearance)
  }

  if shape.nearly_collinear > 0 and shape.kind == :right_angled { return :wrong_kind_for_feature }
  if shape.needles > 0 and shape.kind != :general { return :wrong_kind_for_feature }
  if shape.needles > 0 and clearance > 0 { return :needle_with_clearance }
  if shape.vertices < 3 + feature_count(shape) { return :too_few_corners }

  // Each nearly collinear corner and needle takes an edge, and the collinear corners share another.
  edges_needed = shape.nearly_collinear + shape.needles + min(1, shape.collinear)
  if edges_needed > without_features(shape).vertices { return :too_many_features }

  corners = shape.vertices - shape.collinear
  if shape.kind == :right_angled and corners % 2 == 1 { return :odd_corners }
  if bounds.width() == 0 or bounds.height() == 0 { return :box_too_small }
  if shape.vertices > bounds.point_count() { return :box_too_small }
  if clearance > min(bounds.width(), bounds.height()) { return :box_too_small }
  match shape.kind {
    :convex => if not may_hold_convex(bounds, corners) { return :box_too_small }
    :star => if bounds.width() < 2 or bounds.height() < 2 { return :box_too_small }
    :right_angled => if corners > 4 and min(bounds.width(), bounds.height()) < 2 {
      return :box_too_small
    }
    :general => {}
  }

  none
}

// A convex ring has at most two corners in each row and column. Its edges all point different ways,
// and their steps along the axes add up to no more than the box's perimeter.
fn may_hold_convex(bounds: Bounds, corners: Int) -> Bool {
  if corners > 2 * (min(bounds.width(), bounds.height()) + 1) { return false }

  var left = corners, room = i128(2 * (bounds.width() + bounds.height())), length = 0
  while left > 0 and room >= 0 {
    invariant 0 <= length and room + length <= 1 << 34
    decreases room

    length += 1
    var directions = 0
    for x in 0..length {
      invariant if x > 1 or x == length { directions >= 4 }

      if x.gcd(length) == 1 { directions += 4 }
    }

    room -= i128(min(left, directions)) * i128(length)
    left -= directions
  }

  room >= 0
}

// The reason is true of the part that's named. A hole has the box less its border, and its vertices
// are counted together with those of the outline and the holes before it. The spots come last.
pub spec fn is_fair(request: Request, why: Impossible) -> Bool {
  width = request.bounds.max_x - request.bounds.min_x
  height = request.bounds.max_y - request.bounds.min_y
  match why.part {
    :outline => applies(why.reason, request.outline, width, height, request.clearance)
    :hole(index) => {
      if index >= request.holes.size { return false }
      total = request.outline.vertices + request.holes[..index + 1].sum(hole => hole.vertices)
      applies(why.reason, request.holes[index], width - 2, height - 2, request.clearance)
        or (why.reason == :box_too_small and 3 * request.clearance > min(width, height))
        or (why.reason == :box_too_small and total > (width + 1) * (height + 1))
        or (why.reason == :too_many_vertices and total > 1 << 44)
    }
    :spots => {
      total = request.outline.vertices + request.holes.sum(hole => hole.vertices) + request.spots
      (why.reason == :box_too_small and request.spots > max(0, width - 1) * max(0, height - 1))
        or (why.reason == :too_many_vertices and total > 1 << 44)
    }
  }
}

spec fn applies(reason: Reason, shape: Shape, width: Int, height: Int, clearance: Int) -> Bool {
  Shape { kind, vertices, collinear, nearly_collinear, needles } = shape
  turning = vertices - collinear
  ordinary = turning - nearly_collinear - needles
  spare_edges = ordinary - nearly_collinear - needles
  is_strip = width <= 1 or height <= 1
  match reason {
    :too_few_corners => ordinary < 3
    :odd_corners => kind == :right_angled and turning % 2 != 0
    :wrong_kind_for_feature =>
      (kind == :right_angled and nearly_collinear > 0) or (kind != :general and needles > 0)
    :too_many_features => spare_edges < 0 or (spare_edges == 0 and collinear > 0)
    :too_many_vertices => vertices > 1 << 44
    :needle_with_clearance => needles > 0 and clearance > 0
    :box_too_small => width <= 0
      or height <= 0
      or clearance > min(width, height)
      or vertices > (width + 1) * (height + 1)
      or (kind == :star and is_strip)
      or (kind == :right_angled and is_strip and turning > 4)
      // How many convex corners fit is left to the tests.
      or kind == :convex
  }
}
