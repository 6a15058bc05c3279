// Adds straight corners to a ring, at grid points that its edges already pass through.
import random { Rng }
import ../core/geometry { Point }
import ../core/rings
import ./vectors { Vector }

// Returns the ring with `count` more vertices, or none if its edges have too few grid points.
pub fn add(ring: [Point], count: Size, edit rng: Rng) -> List<Point>? {
  room = List.filled_by(ring.size, index => room_in_edge(ring, index))
  total = room.sum()
  if total < count { return none }

  // The grid points inside edges are numbered around the ring.
  chosen = distinct_below(total, count, edit rng).sorted()
  var points = List<Point>(), next = 0, passed = 0
  for index, start in ring {
    points.push(start)
    step = edge_vector(ring, index).direction()
    while next < chosen.size and chosen[next] < passed + room[index] {
      steps = chosen[next] - passed + 1
      points.push(Point { x: start.x + steps * step.x, y: start.y + steps * step.y })
      next += 1
    }

    passed += room[index]
  }

  points
}

// An edge at a nearly collinear corner or a needle is left whole, since those are defined by where
// their neighbors are.
fn room_in_edge(ring: [Point], index: Int) -> Int {
  ends = [rings.corner(ring, index), rings.corner(ring, rings.next_index(ring, index))]
  if ends.any(corner => corner.is_nearly_straight() or corner.is_needle()) { return 0 }
  edge_vector(ring, index).grid_steps() - 1
}

fn edge_vector(ring: [Point], index: Int) -> Vector {
  edge = rings.edge(ring, index)
  vectors.between(edge.from, edge.to)
}

// This is Floyd's way to sample, which takes one draw for each number.
fn distinct_below(limit: Int, count: Size, edit rng: Rng) -> List<Int> {
  var chosen = Set<Int>()
  for top in limit - count..limit {
    number = rng.between(0, top)
    chosen.add(if chosen.has(number) { top } else { number })
  }

  chosen.keys()
}
