// Finds out whether points keep their distance from walls. A corner is a vertex that turns, and a
// wall runs from one corner to the next.
//
// As in the search for contact, the work is split by a line. Each point goes to one side, and a
// wall goes to each side that it may be too near. The choice of line only affects the speed.
import random { Rng }
import ./distance { Gap, is_away_from, line_keeps_away }
import ./geometry { Point, Segment, cross, turn }
import ./rings { turn_at }
import ./splitting

// Below this many points or walls, testing every pair is faster than splitting.
const few = 24

// How many points and walls are looked at to choose a line.
const sample_size = 12

// A line is used if it leaves less than this percentage of the pairs. splitting.stet says why.
const cut_off = 90

// Says whether every corner is at least the gap from every wall that doesn't end at it.
pub fn have_clearance(all_rings: [List<Point>], gap: Gap) -> Bool {
  claim if result { keep_clearance(all_rings, gap.halves) }

  var corners = List<Point>()
  for r, ring in all_rings {
    invariant every done in 0..r {
      every corner in corners_in(all_rings[done]) { corners.has(corner) }
    }

    corners.append(corners_of(ring))
  }

  are_clear(corners, of_rings(all_rings), gap)
}

pub fn corners_of(ring: [Point]) -> List<Point> {
  claim result == corners_in(ring)

  var corners = List<Point>()
  for index, point in ring {
    invariant corners == range_list(0, index).filter(i => turn_at(ring, i) != 0).map(i => ring[i])

    if rings.corner(ring, index).bend() != 0 { corners.push(point) }
  }

  corners
}

pub fn of_rings(all_rings: [List<Point>]) -> List<Segment> {
  claim every ring in all_rings {
    every i in 0..corners_in(ring).size { result.has(wall_at(ring, i)) }
  }

  var walls = List<Segment>()
  for ring in all_rings { walls.append(rings.edges(corners_of(ring))) }
  walls
}

// Says whether a wall ends at the point, or is at least the gap from it.
pub fn is_clear(point: Point, wall: Segment, gap: Gap) -> Bool {
  claim result == is_end_or_away(point, wall, gap.halves)

  point == wall.from or point == wall.to or gap.fits_beside(point, wall)
}

pub fn are_clear(points: [Point], walls: [Segment], gap: Gap) -> Bool {
  decreases points.size
  claim if result { all_clear(points, walls, gap.halves) }

  // A sample can mislead, so others are tried for as long as that's cheaper than every pair.
  var rng = random.new(points.size)
  for _ in 0..min(points.size, walls.size) / few {
    line = dividing_line(points, walls, gap, edit rng)
    left = points.filter(point => is_on_left(point, line))
    right = points.filter(point => not is_on_left(point, line))
    if left.size == points.size or right.size == points.size { continue }

    left_walls = walls.filter(wall => not is_far_left(wall, reversed(line), gap))
    right_walls = walls.filter(wall => not is_far_left(wall, line, gap))
    work = pairs(left.size, left_walls.size) + pairs(right.size, right_walls.size)
    if splitting.is_worthwhile(work, pairs(points.size, walls.size), cut_off) {
      prove every point in points {
        every wall in walls {
          (left.has(point) and left_walls.has(wall))
            or (right.has(point) and right_walls.has(wall))
            or is_away_from(point, wall, gap.halves)
        }
      } by {
        line_keeps_away(line, point, wall, gap.halves)
        line_keeps_away(reversed(line), point, wall, gap.halves)
      }

      // allow(deep-input): Each level drops a share of the pairs, so the depth is logarithmic.
      return are_clear(left, left_walls, gap) and are_clear(right, right_walls, gap)
    }
  }

  points.all(point => walls.all(wall => is_clear(point, wall, gap)))
}

fn is_on_left(point: Point, line: Segment) -> Bool { turn(line.from, line.to, point) > 0 }

fn is_far_left(wall: Segment, line: Segment, gap: Gap) -> Bool {
  gap.surely_fits_left_of(line, wall.from) and gap.surely_fits_left_of(line, wall.to)
}

fn reversed(line: Segment) -> Segment { Segment { from: line.to, to: line.from } }

fn pairs(points: Size, walls: Size) -> i128 { i128(points) * i128(walls) }

// Picks the line that leaves the fewest pairs of a sample. Upright and level lines suit most
// shapes, but a star's long spikes are only parted by a line along one of them.
fn dividing_line(points: [Point], walls: [Segment], gap: Gap, edit rng: Rng) -> Segment {
  some_points = splitting.sample(points, sample_size, edit rng)
  some_walls = splitting.sample(walls, sample_size, edit rng)
  middle = sample_size / 2
  x = some_points.map(point => point.x).sorted()[middle]
  y = some_points.map(point => point.y).sorted()[middle]
  candidates = [
    Segment { from: Point { x, y: 0 }, to: Point { x, y: 1 } },
    Segment { from: Point { x: 0, y }, to: Point { x: 1, y } },
    some_walls[middle],
    some_walls[rng.below(sample_size)],
  ]

  candidates.min_by(line => {
    left = some_points.count(point => is_on_left(point, line))
    pairs(left, some_walls.count(wall => not is_far_left(wall, reversed(line), gap)))
      + pairs(sample_size - left, some_walls.count(wall => not is_far_left(wall, line, gap)))
  }) else panic("there are four candidates")
}

// The vertices that turn, in order.
pub spec fn corners_in(ring: [Point]) -> [Point] {
  range_list(0, ring.size).filter(i => turn_at(ring, i) != 0).map(i => ring[i])
}

pub spec fn wall_at(ring: [Point], index: Int) -> Segment {
  require 0 <= index < corners_in(ring).size

  corners = corners_in(ring)
  Segment { from: corners[index], to: corners[(index + 1) % corners.size] }
}

pub spec fn is_end_or_away(point: Point, wall: Segment, halves: Int) -> Bool {
  point == wall.from or point == wall.to or is_away_from(point, wall, halves)
}

pub spec fn all_clear(points: [Point], walls: [Segment], halves: Int) -> Bool {
  every point in points {
    every wall in walls { is_end_or_away(point, wall, halves) }
  }
}

// Every corner is at least `halves` / 2 from every wall that doesn't end at it, in any ring.
pub spec fn keep_clearance(all_rings: [List<Point>], halves: Int) -> Bool {
  every one in all_rings {
    every corner in corners_in(one) {
      every other in all_rings {
        every i in 0..corners_in(other).size { is_end_or_away(corner, wall_at(other, i), halves) }
      }
    }
  }
}
