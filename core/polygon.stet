// The finished polygon. Only this module can make one, and it checks every one that it makes.
import ./contact { has_no_contact }
import ./geometry { Point, Segment, are_apart }
import ./rings {
  corner_at, is_inside, lies_between, ring_is_on_one_side, rings_are_apart, shoelace, turn_at,
}

// A ring that hasn't been checked yet. A star has a center.
pub data Drawing { points: List<Point>, center: Point? = none }

// One closed line of a polygon. Its figures describe it as a shape of its own, even if it's a hole.
pub type Outline {
  // The last point is joined to the first, which isn't repeated.
  pub readonly points: List<Point>,

  // The area is a multiple of one half, so twice the area is a whole number.
  pub readonly twice_area: i128,

  // How many corners are wider than 180 degrees, measured inside this outline.
  pub readonly inward_corners: Size,

  // For a star, a point strictly inside it, from which all of this outline can be seen.
  pub readonly center: Point?,
}
  claim @points.size >= 3 and never_doubles_back(@points)
  claim @twice_area > 0 and @twice_area == shoelace(@points).abs()
  claim @inward_corners == turns_against_travel(@points)

// With y pointing up, the outline runs counterclockwise and the holes run clockwise, so the solid
// part is always on the left.
pub type Polygon {
  pub readonly outline: Outline,
  pub readonly holes: List<Outline>,

  // Twice the area of the solid part.
  pub readonly twice_area: i128,

  // Places to stand. They're different points, strictly inside the solid part.
  pub readonly spots: List<Point>,
}
  claim has_no_contact(rings_of(@outline, @holes))
  claim shoelace(@outline.points) > 0 and every hole in @holes { shoelace(hole.points) < 0 }
  claim holes_are_placed(@outline, @holes)
  claim @twice_area == @outline.twice_area - @holes.sum(hole => hole.twice_area)
  claim every spot in @spots { is_in_solid(spot, @outline, @holes) }
  claim are_different(@spots)

// Returns none unless the rings make a valid polygon, run the right way round and hold the spots.
pub fn assemble(
  take outer: Drawing,
  take inner: List<Drawing>,
  take spots: List<Point> = [],
) -> Polygon? {
  claim if result is some(made) {
    made.outline.points == (old outer).points
      and made.holes.size == (old inner).size
      and every i, hole in made.holes { hole.points == (old inner)[i].points }
  }

  if rings.twice_signed_area(outer.points) < 0 { return none }
  if inner.any(hole => rings.twice_signed_area(hole.points) > 0) { return none }
  outline = try measure(outer)
  var holes = List<Outline>()
  for hole in take inner { holes.push(try measure(hole)) }

  if not contact.is_free_of_contact(rings_of(outline, holes)) { return none }
  proof contact.any_two_are_apart(rings_of(outline, holes))
  if not are_holes_placed(outline, holes) { return none }
  if not are_spots_placed(outline, holes, spots) { return none }
  twice_area = outline.twice_area - holes.sum(hole => hole.twice_area)
  Polygon { outline, holes, twice_area, spots }
}

// Returns none if the ring has no area, repeats a point or doubles back along an edge.
fn measure(take drawing: Drawing) -> Outline? {
  claim if result is some(outline) { outline.points == (old drawing).points }

  Drawing { points, center } = take drawing
  signed = rings.twice_signed_area(points)
  if points.size < 3 or signed == 0 { return none }
  if rings.count_corners(points, corner => corner.bend() == 0 and not corner.is_straight()) > 0 {
    return none
  }

  if signed > 0 {
    inward_corners = rings.count_corners(points, corner => corner.bend() < 0)
    Outline { points, twice_area: signed, inward_corners, center }
  } else {
    inward_corners = rings.count_corners(points, corner => corner.bend() > 0)
    Outline { points, twice_area: -signed, inward_corners, center }
  }
}

pub fn rings_of(outline: Outline, holes: [Outline]) -> List<List<Point>> {
  claim result.size == holes.size + 1 and result[0] == outline.points
  claim every i, hole in holes { result[i + 1] == hole.points }

  var all_rings = holes.map(hole => hole.points)
  all_rings.insert(0, outline.points)
  all_rings
}

// No edges meet, so a whole hole is on the same side of another ring as its first point is.
fn are_holes_placed(outline: Outline, holes: [Outline]) -> Bool {
  proved require holes_are_clear(outline, holes)
  claim if result { holes_are_placed(outline, holes) }

  for i, hole in holes {
    invariant every done in 0..i { hole_is_placed(outline, holes, done) }

    if not rings.encloses(outline.points, hole.points[0]) { return false }

    // The rest of the hole follows its first point.
    proof ring_is_on_one_side(hole.points, outline.points)
    for j, other in holes {
      invariant every done in 0..j { i == done or is_outside(hole, holes[done]) }

      if i == j { continue }
      if rings.encloses(other.points, hole.points[0]) { return false }
      proof ring_is_on_one_side(hole.points, other.points)
    }
  }

  true
}

fn are_spots_placed(outline: Outline, holes: [Outline], spots: [Point]) -> Bool {
  claim if result {
    every spot in spots { is_in_solid(spot, outline, holes) }
  }

  claim if result { are_different(spots) }

  var seen = Set<Point>()
  for spot in spots {
    if seen.has(spot) or not is_on_side(spot, outline.points, true) { return false }
    if not holes.all(hole => is_on_side(spot, hole.points, false)) { return false }
    seen.add(spot)
  }

  true
}

// Says whether a point is strictly inside a ring, or else strictly outside it.
fn is_on_side(point: Point, ring: [Point], inside: Bool) -> Bool {
  claim if result { is_off(point, ring) and is_inside(point, ring) == inside }

  for index in 0..ring.size {
    if rings.edge(ring, index).meets(Segment { from: point, to: point }) { return false }
  }

  rings.encloses(ring, point) == inside
}

// The point is strictly inside the outline, and strictly outside every hole.
spec fn is_in_solid(point: Point, outline: Outline, holes: [Outline]) -> Bool {
  is_inside(point, outline.points) and is_off(point, outline.points) and every hole in holes {
    not is_inside(point, hole.points) and is_off(point, hole.points)
  }
}

spec fn is_off(point: Point, ring: [Point]) -> Bool {
  every i in 0..ring.size {
    are_apart(
      Segment { from: point, to: point },
      Segment { from: ring[i], to: ring[(i + 1) % ring.size] },
    )
  }
}

spec fn are_different(points: [Point]) -> Bool {
  every i in 0..points.size {
    every j in 0..i { points[i] != points[j] }
  }
}

// No hole's edge meets one of the outline, or of another hole.
spec fn holes_are_clear(outline: Outline, holes: [Outline]) -> Bool {
  every i, hole in holes {
    rings_are_apart(hole.points, outline.points)
      and every j, other in holes { i == j or rings_are_apart(hole.points, other.points) }
  }
}

// Every vertex of every hole is inside the outline, and outside every other hole.
spec fn holes_are_placed(outline: Outline, holes: [Outline]) -> Bool {
  every index in 0..holes.size { hole_is_placed(outline, holes, index) }
}

spec fn hole_is_placed(outline: Outline, holes: [Outline], index: Int) -> Bool {
  require 0 <= index < holes.size

  (every point in holes[index].points { is_inside(point, outline.points) })
    and every j, other in holes { index == j or is_outside(holes[index], other) }
}

spec fn is_outside(hole: Outline, other: Outline) -> Bool {
  every point in hole.points { not is_inside(point, other.points) }
}

// Neighboring edges share their corner and nothing else, and no edge has zero length.
spec fn never_doubles_back(ring: [Point]) -> Bool {
  every i in 0..ring.size { turn_at(ring, i) != 0 or lies_between(corner_at(ring, i)) }
}

// An inward corner turns right in a counterclockwise ring, and left in a clockwise one.
spec fn turns_against_travel(ring: [Point]) -> Int {
  if shoelace(ring) > 0 {
    range_list(0, ring.size).count(i => turn_at(ring, i) < 0)
  } else {
    range_list(0, ring.size).count(i => turn_at(ring, i) > 0)
  }
}
