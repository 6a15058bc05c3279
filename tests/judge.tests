// Judges a polygon against its request, in the words of the specification. It uses only the plain
// versions of the rules.
import polygons { Bounds, Outline, Point, Polygon, Request, Shape }
import ./plain

pub fn expect_met(request: Request, seed: Int) {
  expect fault(request, polygons.generate(request, seed)) == none
}

// Returns what's wrong with the polygon, or none.
pub fn fault(request: Request, polygon: Polygon) -> Text? {
  outer = polygon.outline.points
  if outline_fault(request.outline, request.bounds, polygon.outline, outer) is some(found) {
    return found
  }

  if polygon.holes.size != request.holes.size { return "it has {polygon.holes.size} holes" }

  var rings: List<List<Point>> = [outer]
  for i, hole in polygon.holes {
    if outline_fault(request.holes[i], request.bounds, hole, hole.points.reversed())
        is some(found) {
      return "in hole {i}, {found}"
    }

    if not hole.points.all(point => plain.is_inside(point, outer)) { return "hole {i} is outside" }
    for j, other in polygon.holes {
      if i != j and hole.points.any(point => plain.is_inside(point, other.points)) {
        return "hole {i} is in hole {j}"
      }
    }

    rings.push(hole.points)
  }

  if plain.has_contact(rings) { return "edges meet" }
  if request.clearance > 0 and plain.has_narrow_gap(rings, request.clearance) {
    return "a corner is too near a wall"
  }

  if polygon.twice_area != rings.sum(ring => plain.twice_area(ring)) {
    return "the total area is wrong"
  }

  if polygon.spots.size != request.spots { return "it has {polygon.spots.size} spots" }
  if request.outline.kind == :star
      and request.spots > 0
      and polygon.outline.center != polygon.spots[0] {
    return "the first spot isn't the center"
  }

  for i, spot in polygon.spots {
    if not plain.can_stand(spot, rings, request.clearance) { return "spot {i} has no room" }
    if not polygon.spots[..i].all(other => plain.can_both_stand(spot, other, request.clearance)) {
      return "spot {i} is too near another"
    }
  }

  none
}

// `ring` is the outline's points, in what should be counterclockwise order.
fn outline_fault(shape: Shape, bounds: Bounds, outline: Outline, ring: [Point]) -> Text? {
  if ring.size != shape.vertices { return "it has {ring.size} vertices" }
  if Set.of(ring).size != ring.size { return "a vertex is repeated" }
  if outline.twice_area <= 0 or outline.twice_area != plain.twice_area(ring) {
    return "the area is wrong"
  }

  var inward = 0, straight = 0, nearly_straight = 0, needles = 0
  for i, at in ring {
    if not (bounds.min_x <= at.x <= bounds.max_x and bounds.min_y <= at.y <= bounds.max_y) {
      return "a vertex is outside the box"
    }

    before = ring[(i + ring.size - 1) % ring.size]
    after = ring[(i + 1) % ring.size]
    if plain.lies_on(before, at, after) or plain.lies_on(after, before, at) {
      return "it doubles back"
    }

    if plain.cross(at, before, after) > 0 { inward += 1 }
    if plain.lies_on(at, before, after) { straight += 1 }
    if is_closest_to_line(at, before, after) {
      angle = degrees_at(at, before, after)
      if angle > 174.0 { nearly_straight += 1 }
      if angle < 6.0 { needles += 1 }
    }
  }

  if outline.inward_corners != inward { return "the count of inward corners is wrong" }
  if straight != shape.collinear { return "it has {straight} collinear corners" }
  if nearly_straight < shape.nearly_collinear {
    return "it has {nearly_straight} nearly collinear corners"
  }

  if needles < shape.needles { return "it has {needles} needles" }
  if not is_of_kind(shape, ring, outline.center) { return "it isn't {shape.kind.name}" }
  none
}

// Every triangle on the line from a to b has a multiple of the least area, which is the greatest
// number that divides both of the line's steps.
fn is_closest_to_line(point: Point, a: Point, b: Point) -> Bool {
  size = plain.cross(a, b, point).abs()
  size > 0 and i128(b.x - a.x) % size == 0 and i128(b.y - a.y) % size == 0
}

fn degrees_at(at: Point, a: Point, b: Point) -> F64 {
  F64(plain.cross(at, a, b).abs()).atan2(F64(plain.dot(at, a, b))).to_degrees()
}

fn is_of_kind(shape: Shape, ring: [Point], center: Point?) -> Bool {
  edges = List.filled_by(ring.size, i => (ring[i], ring[(i + 1) % ring.size]))
  match shape.kind {
    :convex => edges.all(((a, b)) => ring.all(point => plain.cross(a, b, point) >= 0))
    :star => center is some(point) and plain.sees_every_vertex(point, ring)
    :right_angled => edges.all(((a, b)) => a.x == b.x or a.y == b.y)
    :general => true
  }
}
