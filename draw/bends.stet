// Adds corners to a ring by bending its edges, each through one new point. A bend is only made if
// the ring stays simple, of its kind and in its box, and keeps its clearance.
import ../core/distance { Gap }
import ../core/geometry { Bounds, Point, Segment, turn }
import ../core/polygon { Drawing }
import ../core/request { Kind }
import ../core/rings
import ../core/walls
import ./edge_index { EdgeIndex }

// What keeps a bent edge clear of the others. A star's edges each have a wedge of their own around
// its center, and only have to stay in it. They're too long for an index to tell apart.
type Obstacles = wedges(Point) | edges(EdgeIndex)

pub type Bending {
  // The ring as it was before any bend.
  pub readonly ring: List<Point>,
  kind: Kind,
  bounds: Bounds,
  clearance: Int,

  // For each edge of the ring, the point that it has been bent through.
  bends: List<Point?>,
  obstacles: Obstacles,
}

// The ring may not have a straight corner. It's `expected` to end up with about that many vertices.
pub fn Bending.new(
  drawing: Drawing,
  kind: Kind,
  bounds: Bounds,
  clearance: Int,
  expected: Size,
) -> Bending {
  ring = drawing.points
  Bending {
    ring,
    kind,
    bounds,
    clearance,
    bends: List<Point?>.filled(ring.size, none),
    obstacles: if drawing.center is some(center) {
      :wedges(center)
    } else {
      :edges(EdgeIndex.new(rings.edges(ring), bounds, expected))
    },
  }
}

// Returns the ring with its bends.
pub fn Bending.points(self) -> List<Point> {
  var points = List<Point>()
  for index, point in @ring {
    points.push(point)
    if @bends[index] is some(bend) { points.push(bend) }
  }

  points
}

pub fn Bending.is_bent(self, index: Int) -> Bool { @bends[index] is not none }

// Bends an edge through the point, or returns false if it can't be.
pub fn Bending.bend(edit self, index: Int, point: Point) -> Bool {
  require not @is_bent(index)

  if not @can_bend(index, point) { return false }

  @bends[index] = point
  edge = rings.edge(@ring, index)
  if edit @obstacles is :edges(edges) {
    edges.remove(edge)
    edges.add(halves(edge, point))
  }

  true
}

fn halves(edge: Segment, point: Point) -> [Segment; 2] {
  [Segment { from: edge.from, to: point }, Segment { from: point, to: edge.to }]
}

fn Bending.can_bend(self, index: Int, point: Point) -> Bool {
  if not @bounds.contains(point) { return false }

  Segment { from, to } = rings.edge(@ring, index)
  previous = (index + @ring.size - 1) % @ring.size
  next = rings.next_index(@ring, index)
  before = @bends[previous] else @ring[previous]
  after = @bends[next] else rings.edge(@ring, next).to
  bends = [turn(before, from, point), turn(from, point, to), turn(point, to, after)]
  if bends.any(bend => bend == 0 or (bend < 0 and @kind == :convex)) { return false }
  is_simple = match @obstacles {
    :wedges(center) => turn(from, point, center) > 0 and turn(point, to, center) > 0
    :edges(edges) => is_clear(edges, from, point) and is_clear(edges, to, point)
  }

  is_simple and (@clearance == 0 or @keeps_clearance(index, point))
}

fn Bending.keeps_clearance(self, index: Int, point: Point) -> Bool {
  edge = rings.edge(@ring, index)
  gap = distance.whole(@clearance)
  match @obstacles {
    :wedges(center) => [1, -1].all(way => @has_room_in_wedges(index, point, center, way))
    :edges(edges) => halves(edge, point).all(half => {
      edges.find_near(
        half.bounds(),
        gap,
        other => other != edge and not has_room(half, point, other, gap),
      ) is none
    })
  }
}

// Tests a star's edges in turn, going forward (1) or back (-1) from a bend. It stops at a line
// through the center that's far enough from the bend, since the next half turn is beyond that line.
fn Bending.has_room_in_wedges(self, index: Int, point: Point, center: Point, way: Int) -> Bool {
  edge = rings.edge(@ring, index)
  gap = distance.whole(@clearance)
  for steps in 1..@ring.size {
    at = (index + way * steps).floor_mod(@ring.size)
    other = rings.edge(@ring, at)
    line = if way > 0 {
      Segment { from: other.from, to: center }
    } else {
      Segment { from: center, to: other.to }
    }

    if [edge.from, point, edge.to].all(corner => gap.surely_fits_left_of(line, corner)) { break }

    pieces = if @bends[at] is some(bend) { halves(other, bend) } else { [other, other] }
    for half in halves(edge, point) {
      if not pieces.all(piece => has_room(half, point, piece, gap)) { return false }
    }
  }

  true
}

// Says whether a new corner is clear of another edge, and that edge's ends of a new wall.
fn has_room(wall: Segment, corner: Point, other: Segment, gap: Gap) -> Bool {
  gap.fits_beside(corner, other)
    and walls.is_clear(other.from, wall, gap)
    and walls.is_clear(other.to, wall, gap)
}

// Says whether a new edge from a vertex of the ring would meet no edge but that vertex's own.
fn is_clear(edges: EdgeIndex, vertex: Point, point: Point) -> Bool {
  segment = Segment { from: vertex, to: point }
  edges.find(
    segment.bounds(),
    edge => edge.from != vertex and edge.to != vertex and edge.meets(segment),
  ) is none
}
