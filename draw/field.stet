// The solid part of a polygon, indexed to find the places in it that are clear of its border.
import ../core/distance { Gap }
import ../core/geometry { Bounds, Point, Segment }
import ../core/rings
import ./boxes { box_at, box_corners, nearest_in, union }
import ./edge_index { EdgeIndex }

// A place is clear if it touches no part of the border, and is at least the gap from all of it.
pub type Field {
  // The smallest box that holds the outline.
  pub readonly bounds: Bounds,

  // Segments that trace the outline and any holes. They may be edges or whole walls, since both
  // cover the same points.
  border: EdgeIndex,
  gap: Gap,
}

// The border is `expected` to end up with that many segments, once any holes have been cut.
pub fn Field.new(border: [Segment], expected: Size, gap: Gap) -> Field {
  var bounds = border[0].bounds()
  for segment in border { bounds = union(bounds, segment.bounds()) }
  Field { bounds, border: EdgeIndex.new(border, bounds, expected), gap }
}

pub fn Field.cut_hole(edit self, ring: [Point]) { @border.add(rings.edges(ring)) }

// Says whether a point is inside the outline, outside every hole, and clear.
pub fn Field.is_solid(self, point: Point) -> Bool {
  blocking = @border.find_near(box_at(point), @gap, segment => @is_too_near(point, segment))
  blocking is none and @encloses(point)
}

// Says yes only if no point of the box is solid. It never misses that for a box of one point.
pub fn Field.rules_out(self, box: Bounds) -> Bool {
  // What's too near a segment is convex, so it holds the box if it holds the corners.
  corners = box_corners(box)
  covering = @border.find_near(box, @gap, segment => corners.all(at => @is_too_near(at, segment)))
  covering is not none or not (@encloses(corners[0]) or @is_touched(box))
}

fn Field.is_too_near(self, point: Point, segment: Segment) -> Bool {
  if @gap.halves == 0 { return segment.meets(Segment { from: point, to: point }) }
  not @gap.fits_beside(point, segment)
}

// The ray goes the short way across the field. The long way, it could pass most of the border.
fn Field.encloses(self, point: Point) -> Bool {
  crossings = if @bounds.width() <= @bounds.height() {
    ray = Bounds { ..box_at(point), max_x: @bounds.max_x }
    @border.count(ray, segment => rings.ray_crosses(point, segment))
  } else {
    ray = Bounds { ..box_at(point), max_y: @bounds.max_y }
    @border.count(ray, segment => upward_ray_crosses(point, segment))
  }

  crossings % 2 == 1
}

fn upward_ray_crosses(point: Point, segment: Segment) -> Bool {
  rings.ray_crosses(flipped(point), Segment {
    from: flipped(segment.from),
    to: flipped(segment.to),
  })
}

fn flipped(point: Point) -> Point { Point { x: point.y, y: point.x } }

pub fn Field.is_clear(self, box: Bounds) -> Bool {
  if @is_touched(box) { return false }
  @gap.halves == 0
    or @border.find_near(box, @gap, segment => is_near_box(segment, box, @gap)) is none
}

// A segment whose own box overlaps this one misses it only if all four corners are on one side of
// it.
fn Field.is_touched(self, box: Bounds) -> Bool {
  bottom = Segment {
    from: Point { x: box.min_x, y: box.min_y },
    to: Point { x: box.max_x, y: box.min_y },
  }

  top = Segment {
    from: Point { x: box.min_x, y: box.max_y },
    to: Point { x: box.max_x, y: box.max_y },
  }

  blocking = @border.find(
    box,
    segment => segment.side_of(bottom) == :neither
      or segment.side_of(bottom) != segment.side_of(top),
  )
  blocking is not none
}

// If they don't touch, a segment and a box are closest at a corner of one of them.
fn is_near_box(segment: Segment, box: Bounds, gap: Gap) -> Bool {
  box_corners(box).any(corner => not gap.fits_beside(corner, segment))
    or [segment.from, segment.to].any(end => not gap.fits_between(end, nearest_in(box, end)))
}
