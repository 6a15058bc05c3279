// Finds out whether any edges of some rings cross or touch.
//
// Testing every pair would be too slow for a large polygon. So the edges are split by a line, and
// each side is searched by itself. An edge that's partly on each side goes to both. The line itself
// is part of the right side, so that edges which lie along it don't. The choice of line only
// affects the speed.
import random { Rng }
import ./geometry { Point, Segment, are_apart, line_separates, turn }
import ./rings
import ./splitting

// An edge runs from the vertex `start` of a ring to the vertex `end`.
data Edge { segment: Segment, ring: Int, start: Int, end: Int }

// Below this many edges, testing every pair is faster than splitting.
const few_edges = 24

// How many edges are looked at to choose a line.
const sample_size = 16

// A line is used if it leaves less than this percentage of the pairs. splitting.stet says why.
const cut_off = 99

// Says whether the only edges that meet are neighbors in the same ring.
pub fn is_free_of_contact(all_rings: [List<Point>]) -> Bool {
  claim if result { has_no_contact(all_rings) }

  are_all_clear(edges_of(all_rings))
}

fn edge_at(ring: [Point], ring_index: Int, start: Int) -> Edge {
  require 0 <= start < ring.size

  Edge {
    segment: rings.edge(ring, start),
    ring: ring_index,
    start,
    end: rings.next_index(ring, start),
  }
}

fn edges_of(all_rings: [List<Point>]) -> List<Edge> {
  claim every r, ring in all_rings {
    every i in 0..ring.size { result.has(edge_at(ring, r, i)) }
  }

  var edges = List<Edge>()
  for r, ring in all_rings {
    for i in 0..ring.size { edges.push(edge_at(ring, r, i)) }
  }

  edges
}

// Says whether two edges are the same one, or neighbors.
fn are_joined(one: Edge, other: Edge) -> Bool {
  one.ring == other.ring
    and (one.start == other.start or one.end == other.start or other.end == one.start)
}

fn are_all_clear(edges: [Edge]) -> Bool {
  decreases edges.size
  claim if result { all_clear(edges) }

  // A sample can mislead, so others are tried for as long as that's cheaper than every pair.
  var rng = random.new(edges.size)
  for _ in 0..edges.size / few_edges {
    line = dividing_line(edges, edit rng)
    left = edges.filter(edge => reaches_left(edge.segment, line))
    right = edges.filter(edge => reaches_right(edge.segment, line))
    if splitting.is_worthwhile(pairs(left.size) + pairs(right.size), pairs(edges.size), cut_off) {
      prove every one in edges {
        every other in edges {
          (left.has(one) and left.has(other))
            or (right.has(one) and right.has(other))
            or are_apart(one.segment, other.segment)
        }
      } by {
        line_separates(line, one.segment, other.segment)
      }

      // allow(deep-input): Each level drops a share of the pairs, so the depth is logarithmic.
      return are_all_clear(left) and are_all_clear(right)
    }
  }

  is_each_pair_clear(edges)
}

fn reaches_left(segment: Segment, line: Segment) -> Bool {
  turn(line.from, line.to, segment.from) > 0 or turn(line.from, line.to, segment.to) > 0
}

fn reaches_right(segment: Segment, line: Segment) -> Bool { line.side_of(segment) != :left }

fn pairs(count: Size) -> i128 { i128(count) * i128(count - 1) / 2 }

fn is_each_pair_clear(edges: [Edge]) -> Bool {
  claim if result { all_clear(edges) }

  for i, one in edges {
    for other in edges[..i] {
      if one.segment.meets(other.segment) and not are_joined(one, other) { return false }
    }
  }

  true
}

// Picks a line that splits a sample of the edges evenly, and cuts few of them. Upright and level
// lines suit most shapes, but a star's long spikes are only parted by a line along one of them.
fn dividing_line(edges: [Edge], edit rng: Rng) -> Segment {
  require edges.size >= sample_size

  sample = splitting.sample(edges, sample_size, edit rng)
  middle = sample_size / 2
  x = sample.map(edge => edge.segment.from.x).sorted()[middle]
  y = sample.map(edge => edge.segment.from.y).sorted()[middle]

  // A line's direction decides which side gets the edges that lie along it.
  candidates = [
    Segment { from: Point { x, y: 0 }, to: Point { x, y: 1 } },
    Segment { from: Point { x, y: 1 }, to: Point { x, y: 0 } },
    Segment { from: Point { x: 0, y }, to: Point { x: 1, y } },
    Segment { from: Point { x: 1, y }, to: Point { x: 0, y } },
    sample[middle - 1].segment,
    sample[middle].segment,
    sample[middle + 1].segment,
  ]

  candidates.min_by(line => pairs_left(sample, line)) else panic("there are seven candidates")
}

// Counts the pairs that are still to be tested after a split.
fn pairs_left(edges: [Edge], line: Segment) -> i128 {
  pairs(edges.count(edge => reaches_left(edge.segment, line)))
    + pairs(edges.count(edge => reaches_right(edge.segment, line)))
}

spec fn all_clear(edges: [Edge]) -> Bool {
  every one in edges {
    every other in edges {
      are_joined(one, other) or are_apart(one.segment, other.segment)
    }
  }
}

// Any two edges are apart, unless they're the same edge or neighbors in one ring.
pub spec fn has_no_contact(all_rings: [List<Point>]) -> Bool {
  every r, one in all_rings {
    every s, other in all_rings {
      every i in 0..one.size {
        every j in 0..other.size {
          (r == s and (i == j or (i + 1) % one.size == j or (j + 1) % one.size == i))
            or are_apart(
              Segment { from: one[i], to: one[(i + 1) % one.size] },
              Segment { from: other[j], to: other[(j + 1) % other.size] },
            )
        }
      }
    }
  }
}

pub proof fn any_two_are_apart(all_rings: [List<Point>]) {
  require has_no_contact(all_rings)
  claim every r, one in all_rings {
    every s, other in all_rings { r == s or rings.rings_are_apart(one, other) }
  }
}
