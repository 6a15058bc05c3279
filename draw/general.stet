// Draws a simple ring of no special kind, by joining random points and untangling the crossings.
//
// Where two edges meet, swapping their ends makes the ring shorter, so untangling comes to an end.
// The exception is two edges on one line, which are left alone. Once every corner bends, an overlap
// of that sort has an edge leaving it at an angle, and that one is untangled.
import random { Rng }
import ../core/geometry { Bounds, Point, Segment, turn }
import ../core/rings
import ./box_index { BoxIndex }
import ./boxes { box_at, grown }
import ./scatter
import ./tour { Tour }

// How many times to move the vertices that are in line with their neighbors.
const rounds = 60

// An edge, as the ids of its ends with the lower one first.
type Link { low: Int, high: Int }

// A point's id is its index in `points`.
type Tangle {
  points: List<Point>,
  tour: Tour,

  // This isn't an EdgeIndex, which may rearrange its cells. The order in which crossings are found
  // decides the ring, and untangling only makes the ring shorter.
  edges: BoxIndex<Link>,

  // Any two edges that still have to be untangled include one of these.
  unchecked: List<Link>,
}

// Returns a counterclockwise ring with no straight corner, or none if this try didn't find one.
pub fn draw(corners: Size, bounds: Bounds, edit rng: Rng) -> List<Point>? {
  require 3 <= corners <= bounds.point_count()

  var taken = scatter.distinct_points(corners, bounds, edit rng)
  var points = taken.keys()
  scatter.order_as_loop(edit points, edit rng)

  var tangle = Tangle.new(points, bounds)
  for _ in 0..rounds {
    tangle.untangle()
    var ring = tangle.tour.list().map(id => tangle.points[id])
    if rings.count_corners(ring, corner => corner.bend() == 0) == 0 {
      if rings.twice_signed_area(ring) < 0 { ring.reverse() }
      return ring
    }

    for place in 0..ring.size {
      corner = rings.corner(ring, place)
      if corner.bend() != 0 { continue }
      target = scatter.random_point(surroundings(corner, bounds), edit rng)
      if taken.has(target) { continue }
      _ = taken.swap_remove(corner.at)
      taken.add(target)
      tangle.move_vertex(place, target)
      ring[place] = target
    }
  }

  none
}

// Returns the part of the box that's no further from a vertex than its nearer neighbor is, or two
// steps if that's more.
fn surroundings(corner: rings.Corner, bounds: Bounds) -> Bounds {
  at = corner.at
  reach = max(2, min(distance(at, corner.before), distance(at, corner.after)))
  grown(box_at(at), reach, bounds)
}

fn distance(a: Point, b: Point) -> Int { max((a.x - b.x).abs(), (a.y - b.y).abs()) }

fn Tangle.new(take points: List<Point>, bounds: Bounds) -> Tangle {
  count = points.size
  edge_boxes = rings.edges(points).map(edge => edge.bounds())
  var tangle = Tangle {
    points,
    tour: Tour.new(List.filled_by(count, id => id)),
    edges: BoxIndex<Link>.new(bounds, count, edge_boxes),
    unchecked: [],
  }

  for place in 0..count { tangle.link(place) }
  tangle
}

fn Tangle.untangle(edit self) {
  while @unchecked.pop() is some(link) {
    // An earlier swap may have removed this edge.
    place = @place_of(link) else continue
    segment = @segment(link)
    other = @edges.find(segment.bounds(), candidate => {
      not link.shares_an_end(candidate) and are_tangled(segment, @segment(candidate))
    }) else continue

    @swap_ends(place, @place_of(other) else panic("the index only has edges of the ring"))
  }
}

fn are_tangled(one: Segment, other: Segment) -> Bool {
  one.meets(other)
    and (turn(one.from, one.to, other.from) != 0 or turn(one.from, one.to, other.to) != 0)
}

// Replaces the edges ab and cd with ac and bd, by reversing the shorter stretch between them.
fn Tangle.swap_ends(edit self, one: Int, other: Int) {
  @unlink(one)
  @unlink(other)

  count = @tour.size()
  forward = (other - one).floor_mod(count)
  (start, length) = if 2 * forward <= count { (one, forward) } else { (other, count - forward) }
  @tour.reverse(@after(start), length)

  @link(one)
  @link(other)
}

fn Tangle.move_vertex(edit self, place: Int, target: Point) {
  @unlink(@before(place))
  @unlink(place)
  @points[@tour.id_at(place)] = target
  @link(@before(place))
  @link(place)
}

// Records the edge that leaves a place.
fn Tangle.link(edit self, place: Int) {
  link = @link_at(place)
  @edges.add(@segment(link).bounds(), link)
  @unchecked.push(link)
}

fn Tangle.unlink(edit self, place: Int) {
  link = @link_at(place)
  @edges.remove(@segment(link).bounds(), link)
}

fn Tangle.link_at(self, place: Int) -> Link {
  from = @tour.id_at(place)
  to = @tour.id_at(@after(place))
  Link { low: min(from, to), high: max(from, to) }
}

// Returns the place that an edge leaves from, or none if it isn't in the ring.
fn Tangle.place_of(self, link: Link) -> Int? {
  low = @tour.place_of(link.low)
  high = @tour.place_of(link.high)
  if @after(low) == high { low } else if @after(high) == low { high } else { none }
}

fn Tangle.segment(self, link: Link) -> Segment {
  Segment { from: @points[link.low], to: @points[link.high] }
}

fn Tangle.after(self, place: Int) -> Int {
  if place + 1 == @tour.size() { 0 } else { place + 1 }
}

fn Tangle.before(self, place: Int) -> Int {
  if place == 0 { @tour.size() - 1 } else { place - 1 }
}

fn Link.shares_an_end(self, other: Link) -> Bool {
  @low == other.low or @low == other.high or @high == other.low or @high == other.high
}
