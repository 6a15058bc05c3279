// Places holes in an outline. Each one is drawn in a clearing, which is a box that's inside the
// solid part and keeps the clearance from every edge.
import random { Rng }
import ../core/distance
import ../core/geometry { Bounds, Point, Segment }
import ../core/polygon { Drawing }
import ../core/request { Shape }
import ../core/rings
import ./box_index { BoxIndex, box_at }
import ./scatter
import ./shapes

// How many clearings are tried for one hole, before the outline is taken to have no room for it.
const clearings_per_hole = 40

// Each clearing is the largest that's found around this many random points.
const points_per_clearing = 8

// The hole at this index of the request couldn't be placed.
pub data NoRoom { hole: Size }

// The edges of the outline and of the holes so far, which are all within the area.
type Field { area: Bounds, edges: BoxIndex<Segment>, clearance: Int }

// Returns clockwise drawings, in the order of the request.
pub fn place(wanted: [Shape], outer: [Point], clearance: Int, edit rng: Rng) -> List<Drawing> {
  if wanted.is_empty() { return [] }

  var field = Field.new(outer, outer.size + wanted.sum(shape => shape.vertices), clearance)

  // Together, the clearings should take about a third of the shape.
  solid_share = F64(rings.twice_signed_area(outer)) / 2.0 / F64(field.area.point_count())
  side_share = (solid_share / 3.0 / F64(wanted.size)).sqrt()

  // The holes that need the most room go first.
  var placed = List<(Size, Drawing)>()
  for hole in List.filled_by(wanted.size, i => i).sorted_by(i => -wanted[i].vertices) {
    var drawing = field.find_hole(wanted[hole], side_share, edit rng) else fail NoRoom { hole }
    drawing.points.reverse()
    field.add(drawing.points)
    placed.push((hole, drawing))
  }

  placed.sorted_by(pair => pair.0).map(pair => pair.1)
}

fn Field.new(outer: [Point], edge_count: Size, clearance: Int) -> Field {
  var area = box_at(outer[0])
  for point in outer { area = union(area, box_at(point)) }
  Field { area, edges: box_index.of_edges(outer, area, edge_count), clearance }
}

fn union(one: Bounds, other: Bounds) -> Bounds {
  Bounds {
    min_x: min(one.min_x, other.min_x),
    min_y: min(one.min_y, other.min_y),
    max_x: max(one.max_x, other.max_x),
    max_y: max(one.max_y, other.max_y),
  }
}

fn Field.add(edit self, ring: [Point]) {
  for index in 0..ring.size {
    edge = rings.edge(ring, index)
    @edges.add(edge.bounds(), edge)
  }
}

// `side_share` is about how wide and high the hole should be, as a share of the area. It grows
// with each try, in case that's too small for the shape.
fn Field.find_hole(self, shape: Shape, side_share: F64, edit rng: Rng) -> Drawing? {
  var share = side_share
  for _ in 0..clearings_per_hole {
    width = (share * (0.5 + rng.float()) * F64(@area.width())).to_int_clamped(1, @area.width())
    height = (share * (0.5 + rng.float()) * F64(@area.height())).to_int_clamped(1, @area.height())
    share *= 1.25

    var clearings = List<Bounds>()
    for _ in 0..points_per_clearing {
      point = scatter.random_point(@area, edit rng)
      if @is_solid(point) { clearings.push(@clearing(point, width, height)) }
    }

    best = clearings.max_by(box => box.point_count()) else continue
    if shapes.draw(shape, best, @clearance, edit rng) is some(drawing) { return drawing }
  }

  none
}

// Says whether a point is inside the outline, outside every hole, and clear of their edges.
fn Field.is_solid(self, point: Point) -> Bool {
  ray = Segment { from: point, to: Point { x: @area.max_x, y: point.y } }
  @is_clear(box_at(point))
    and @edges.count(ray.bounds(), edge => rings.ray_crosses(point, edge)) % 2 == 1
}

// Returns a clear box around a solid point, of at most this size.
fn Field.clearing(self, point: Point, width: Int, height: Int) -> Bounds {
  // Start from the largest centered box, to within a factor of two.
  var box = box_at(point), reach_x = width / 2, reach_y = height / 2
  while reach_x > 0 or reach_y > 0 {
    if @widened(box, reach_x, reach_y, reach_x, reach_y) is some(wider) {
      box = wider
      break
    }

    reach_x /= 2
    reach_y /= 2
  }

  // Then push each side out, while it has room.
  for _ in 0..6 {
    step_x = max(1, box.width() / 4)
    step_y = max(1, box.height() / 4)
    for (left, down, right, up) in [
      (step_x, 0, 0, 0),
      (0, step_y, 0, 0),
      (0, 0, step_x, 0),
      (0, 0, 0, step_y),
    ] {
      if box.width() + left + right > width or box.height() + down + up > height { continue }
      box = @widened(box, left, down, right, up) else box
    }
  }

  box
}

// Returns the box with its sides moved out, or none if it would no longer be clear.
fn Field.widened(self, box: Bounds, left: Int, down: Int, right: Int, up: Int) -> Bounds? {
  if box.min_x - left < @area.min_x or box.max_x + right > @area.max_x { return none }
  if box.min_y - down < @area.min_y or box.max_y + up > @area.max_y { return none }

  wider = Bounds {
    min_x: box.min_x - left,
    min_y: box.min_y - down,
    max_x: box.max_x + right,
    max_y: box.max_y + up,
  }

  if @is_clear(wider) { wider } else { none }
}

fn Field.is_clear(self, box: Bounds) -> Bool {
  @edges.find_near(box, @clearance, edge => touches(edge, box) or is_near(edge, box, @clearance))
    is none
}

// An edge whose own box overlaps this one misses it only if all four corners are on one side of it.
fn touches(edge: Segment, box: Bounds) -> Bool {
  bottom = Segment {
    from: Point { x: box.min_x, y: box.min_y },
    to: Point { x: box.max_x, y: box.min_y },
  }

  top = Segment {
    from: Point { x: box.min_x, y: box.max_y },
    to: Point { x: box.max_x, y: box.max_y },
  }

  edge.bounds().overlaps(box)
    and (edge.side_of(bottom) == :neither or edge.side_of(bottom) != edge.side_of(top))
}

// If they don't touch, an edge and a box are closest at a corner of one of them.
fn is_near(edge: Segment, box: Bounds, clearance: Int) -> Bool {
  if clearance == 0 { return false }
  gap = distance.whole(clearance)
  corners_of(box).any(corner => not gap.fits_beside(corner, edge))
    or [edge.from, edge.to].any(end => not gap.fits_between(end, nearest_in(box, end)))
}

fn corners_of(box: Bounds) -> [Point; 4] {
  [
    Point { x: box.min_x, y: box.min_y },
    Point { x: box.max_x, y: box.min_y },
    Point { x: box.max_x, y: box.max_y },
    Point { x: box.min_x, y: box.max_y },
  ]
}

fn nearest_in(box: Bounds, point: Point) -> Point {
  Point { x: point.x.clamp(box.min_x, box.max_x), y: point.y.clamp(box.min_y, box.max_y) }
}
