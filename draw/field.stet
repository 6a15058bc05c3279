// The solid part of a polygon, indexed to find the places in it that are clear of its edges.
import ../core/distance { Gap }
import ../core/geometry { Bounds, Point, Segment }
import ../core/rings
import ./boxes { box_at, box_corners, nearest_in, union }
import ./edge_index { EdgeIndex }

// It has the edges of the outline and of the holes so far, which are all within the area. A place
// is clear if it touches none of them, and is at least the gap from each.
pub type Field { pub readonly area: Bounds, edges: EdgeIndex, gap: Gap }

// It's `expected` to end up with about that many edges.
pub fn Field.new(edges: [Segment], expected: Size, gap: Gap) -> Field {
  var area = edges[0].bounds()
  for edge in edges { area = union(area, edge.bounds()) }
  Field { area, edges: EdgeIndex.new(edges, area, expected), gap }
}

pub fn Field.add(edit self, ring: [Point]) { @edges.add(rings.edges(ring)) }

// Says whether a point is inside the outline, outside every hole, and clear of their edges.
pub fn Field.is_solid(self, point: Point) -> Bool { @is_clear(box_at(point)) and @encloses(point) }

// Says no only if no point of the box is solid. For a box of one point, it's exact.
pub fn Field.may_be_solid(self, box: Bounds) -> Bool {
  // What's too near an edge is convex, so it holds the box if it holds the corners.
  corners = box_corners(box)
  covering = @edges.find_near(box, @gap.halves / 2, edge => {
    corners.all(at => edge.meets(Segment { from: at, to: at }) or not @gap.fits_beside(at, edge))
  })

  covering is none and (@encloses(corners[0]) or @is_touched(box))
}

// The ray goes the short way across the area. The long way, it could pass most of the edges.
fn Field.encloses(self, point: Point) -> Bool {
  crossings = if @area.width() <= @area.height() {
    ray = Bounds { ..box_at(point), max_x: @area.max_x }
    @edges.count(ray, edge => rings.ray_crosses(point, edge))
  } else {
    ray = Bounds { ..box_at(point), max_y: @area.max_y }
    @edges.count(ray, edge => upward_ray_crosses(point, edge))
  }

  crossings % 2 == 1
}

fn upward_ray_crosses(point: Point, edge: Segment) -> Bool {
  rings.ray_crosses(flipped(point), Segment { from: flipped(edge.from), to: flipped(edge.to) })
}

fn flipped(point: Point) -> Point { Point { x: point.y, y: point.x } }

pub fn Field.is_clear(self, box: Bounds) -> Bool {
  if @is_touched(box) { return false }
  @gap.halves == 0
    or @edges.find_near(box, @gap.halves / 2, edge => is_near(edge, box, @gap)) is none
}

// An edge whose own box overlaps this one misses it only if all four corners are on one side of it.
fn Field.is_touched(self, box: Bounds) -> Bool {
  bottom = Segment {
    from: Point { x: box.min_x, y: box.min_y },
    to: Point { x: box.max_x, y: box.min_y },
  }

  top = Segment {
    from: Point { x: box.min_x, y: box.max_y },
    to: Point { x: box.max_x, y: box.max_y },
  }

  blocking = @edges.find(
    box,
    edge => edge.side_of(bottom) == :neither or edge.side_of(bottom) != edge.side_of(top),
  )
  blocking is not none
}

// If they don't touch, an edge and a box are closest at a corner of one of them.
fn is_near(edge: Segment, box: Bounds, gap: Gap) -> Bool {
  box_corners(box).any(corner => not gap.fits_beside(corner, edge))
    or [edge.from, edge.to].any(end => not gap.fits_between(end, nearest_in(box, end)))
}
