// Draws a convex ring, by sorting edge vectors by angle and joining them end to end.
import random { Rng }
import ../core/distance { Gap }
import ../core/geometry { Bounds, Point }
import ../core/walls
import ./vectors { Vector }

// How many times to ask for more vectors, before the box is taken to be crowded.
const rounds = 5

// How many rings are drawn in search of one that keeps a clearance.
const spacing_rounds = 12

// Returns a counterclockwise ring with no straight corner, or none if this try didn't find one.
pub fn draw(corners: Size, bounds: Bounds, edit rng: Rng) -> List<Point>? {
  require corners >= 3

  // Parallel vectors make only one edge, so a ring can take more vectors than it has corners.
  var count = corners
  for _ in 0..rounds {
    edges = in_order(random_edges(count, bounds, edit rng))
    if edges.size >= corners {
      return thin_out(join(edges, bounds, edit rng), corners, edit rng)
    }

    count += 2 * (corners - edges.size)
  }

  edges = in_order(short_edges(corners, bounds, edit rng))
  if edges.size < corners { return none }
  thin_out(join(edges, bounds, edit rng), corners, edit rng)
}

// Returns such a ring that also keeps a clearance. It's what is left of one with more corners, once
// those that are too close together have been dropped.
pub fn draw_spaced(corners: Size, bounds: Bounds, clearance: Int, edit rng: Rng) -> List<Point>? {
  require corners >= 3, clearance >= 1

  // No wall is shorter than the clearance, and a convex ring is no longer than its box's border.
  if corners > 2 * (bounds.width() + bounds.height()) / clearance { return none }

  gap = distance.whole(clearance)
  var count = corners
  for _ in 0..spacing_rounds {
    spaced = space_out(try draw(count, bounds, edit rng), gap)
    if spaced.size < corners {
      count += corners - spaced.size
      continue
    }

    // A ring can still be too narrow, or have a corner that's too sharp.
    ring = thin_out(spaced, corners, edit rng)
    if walls.have_clearance([ring], gap) { return ring }
  }

  none
}

// Drops each corner that's too close to the last one that was kept, or to the first.
fn space_out(ring: [Point], gap: Gap) -> List<Point> {
  var kept: List<Point> = [ring[0]]
  for point in ring[1..] {
    if gap.fits_between(point, kept[kept.size - 1]) and gap.fits_between(point, ring[0]) {
      kept.push(point)
    }
  }

  kept
}

// Returns vectors that add up to zero and span the box. This is Valtr's method.
fn random_edges(count: Size, bounds: Bounds, edit rng: Rng) -> List<Vector> {
  xs = there_and_back(count, bounds.width(), edit rng)
  var ys = there_and_back(count, bounds.height(), edit rng)
  rng.shuffle(edit ys)
  List.filled_by(count, i => Vector { x: xs[i], y: ys[i] })
}

// Returns the steps of a trip from 0 to `length` and back, which stops at random places.
fn there_and_back(count: Size, length: Int, edit rng: Rng) -> List<Int> {
  var stops = List.filled_by(count - 2, _ => rng.between(0, length))
  stops.sort()

  var steps = List<Int>(), outward = 0, homeward = 0
  for stop in stops {
    if rng.chance(0.5) {
      steps.push(stop - outward)
      outward = stop
    } else {
      steps.push(homeward - stop)
      homeward = stop
    }
  }

  steps + [length - outward, homeward - length]
}

// Returns nearly as many directions as a ring in the box can have, by taking the shortest vectors
// first. Each comes with its opposite, so they add up to zero.
fn short_edges(corners: Size, bounds: Bounds, edit rng: Rng) -> List<Vector> {
  width = F64(bounds.width())
  height = F64(bounds.height())

  // Noise varies the shape, and costs a little room. So some tries get almost none.
  noise = rng.float() * rng.float() * rng.float()
  var costed = short_directions(corners, bounds).map(vector => {
    cost = F64(vector.x.abs()) / width + F64(vector.y) / height
    (cost * (1.0 + noise * rng.float()), vector)
  })

  costed.sort_by(pair => pair.0)

  var edges = List<Vector>(), room_x = bounds.width(), room_y = bounds.height()
  for (_, vector) in costed {
    if vector.x.abs() > room_x or vector.y > room_y { continue }
    room_x -= vector.x.abs()
    room_y -= vector.y
    edges.extend([vector, vector.opposite()])
  }

  edges
}

// Lists a few times more upward directions than the ring needs, from an area shaped like the box.
fn short_directions(corners: Size, bounds: Bounds) -> List<Vector> {
  area = 2 * corners
  reach_x = (F64(area) * F64(bounds.width()) / F64(bounds.height())).sqrt().to_int_clamped(1, area)
  var directions: List<Vector> = [Vector { x: 1, y: 0 }]
  for y in 1..=area.ceil_div(reach_x) {
    for x in -reach_x..=reach_x {
      vector = Vector { x, y }
      if vector.grid_steps() == 1 { directions.push(vector) }
    }
  }

  directions
}

// Sorts vectors by angle, and adds up those that point the same way.
fn in_order(take edges: List<Vector>) -> List<Vector> {
  edges.retain(edge => not edge.is_zero())
  edges.sort_with(vectors.has_smaller_angle)

  var merged = List<Vector>()
  for edge in edges {
    if edit merged.last() is some(last) and not vectors.has_smaller_angle(last, edge) {
      last = Vector { x: last.x + edge.x, y: last.y + edge.y }
    } else {
      merged.push(edge)
    }
  }

  merged
}

// Lays the edges end to end, and puts the ring anywhere in the box that it fits.
fn join(edges: [Vector], bounds: Bounds, edit rng: Rng) -> List<Point> {
  xs = positions(edges.map(edge => edge.x), bounds.min_x, bounds.max_x, edit rng)
  ys = positions(edges.map(edge => edge.y), bounds.min_y, bounds.max_y, edit rng)
  List.filled_by(edges.size, i => Point { x: xs[i], y: ys[i] })
}

fn positions(steps: [Int], low: Int, high: Int, edit rng: Rng) -> List<Int> {
  var offsets = List<Int>(), at = 0, least = 0, most = 0
  for step in steps {
    at += step
    offsets.push(at)
    least = min(least, at)
    most = max(most, at)
  }

  start = rng.between(low - least, high - most)
  offsets.map(offset => start + offset)
}

// Drops corners at random. Any three or more corners of a convex ring make a convex ring.
fn thin_out(ring: [Point], corners: Size, edit rng: Rng) -> List<Point> {
  var kept = List<Point>()
  for index, point in ring {
    if rng.below(ring.size - index) < corners - kept.size { kept.push(point) }
  }

  kept
}
