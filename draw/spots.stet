// Scatters places to stand over the solid part of a polygon, by trying random points. When too
// many miss, the box is split into ever smaller cells, and those with no room are dropped. So even
// a single free point is found.
import random { Rng }
import ../core/distance { Gap }
import ../core/geometry { Bounds, Point }
import ../core/polygon { Drawing }
import ../core/rings
import ../core/walls
import ./box_index { BoxIndex }
import ./boxes { box_at, box_corners, quarters }
import ./field { Field }
import ./scatter
import ./vectors

// Points are tried for as long as about one in this many is free.
const tries_per_spot = 16

// A corridor that's only just too narrow, or only just wide enough, can take a cell for every step
// of its length. So no more than this many are kept, and a few for each wall and spot.
const most_cells = 1024
const cells_per_item = 16

type Floor {
  field: Field,
  spots: List<Point>,
  taken: BoxIndex<Point>,

  // How far apart the spots are. It's at least one step, so that they're all different.
  spacing: Gap,
}

// Returns exactly `count` spots, or none if this try didn't find that many. They start with
// `first`, if it's given, so there are none if it has no room.
pub fn place(
  count: Size,
  outer: Drawing,
  inner: [Drawing],
  clearance: Int,
  edit rng: Rng,
  first: Point? = none,
) -> List<Point>? {
  if count == 0 { return [] }

  var all_rings = inner.map(hole => hole.points)
  all_rings.push(outer.points)
  if not may_hold(all_rings, count, clearance) { return none }

  all_walls = walls.of_rings(all_rings)
  var floor =
    Floor.new(Field.new(all_walls, all_walls.size, distance.half_of(clearance)), count, clearance)
  if first is some(spot) {
    if not floor.is_free(spot) { return none }
    floor.add(spot)
  }

  floor.scatter(count, all_walls.size, edit rng)
  if floor.spots.size < count { return none }
  floor.spots
}

// Each spot needs a grid point inside the solid part, which Pick's theorem counts. It also needs a
// disc as wide as the clearance, whose area is over three quarters of a square's.
fn may_hold(all_rings: [List<Point>], count: Size, clearance: Int) -> Bool {
  var twice_area: i128 = 0, on_edges: i128 = 0
  for ring in all_rings {
    twice_area += rings.twice_signed_area(ring)
    for index, point in ring {
      on_edges += vectors.between(point, ring[rings.next_index(ring, index)]).grid_steps()
    }
  }

  holes = all_rings.size - 1
  count <= (twice_area - on_edges) / 2 + 1 - holes
    and 3 * i128(count) * clearance * clearance <= 2 * twice_area
}

fn Floor.new(take field: Field, count: Size, clearance: Int) -> Floor {
  taken = BoxIndex<Point>.new(field.bounds, count, [])
  Floor { field, spots: [], taken, spacing: distance.whole(max(1, clearance)) }
}

// Adds spots until there are enough, or no free point is left.
fn Floor.scatter(edit self, count: Size, wall_count: Size, edit rng: Rng) {
  var cells: List<Bounds> = [@field.bounds]
  while not cells.is_empty() {
    @throw_at(cells, count, edit rng)
    if @spots.size == count { return }

    cells = cells.flat_map(quarters).filter(cell => not @rules_out(cell))
    limit = most_cells + cells_per_item * (wall_count + @spots.size)
    if cells.size > limit { cells = rng.sample(cells, limit) }
  }
}

// Tries random points in the cells, until there are enough spots or too many tries have missed.
fn Floor.throw_at(edit self, cells: [Bounds], count: Size, edit rng: Rng) {
  var tries = tries_per_spot + cells.size
  while tries > 0 and @spots.size < count {
    tries -= 1
    point = scatter.random_point(cells[rng.below(cells.size)], edit rng)
    if @is_free(point) {
      @add(point)
      tries += tries_per_spot
    }
  }
}

fn Floor.add(edit self, spot: Point) {
  @spots.push(spot)
  @taken.add(box_at(spot), spot)
}

// Says whether another spot could be at this point.
fn Floor.is_free(self, point: Point) -> Bool {
  near = @taken.find_near(box_at(point), @spacing, spot => not @spacing.fits_between(spot, point))
  near is none and @field.is_solid(point)
}

// Says yes only if a cell has no free point. It never misses that for a cell of one point, which is
// why scattering comes to an end.
fn Floor.rules_out(self, cell: Bounds) -> Bool {
  covering = @taken.find_near(cell, @spacing, spot => {
    box_corners(cell).all(corner => not @spacing.fits_between(spot, corner))
  })

  covering is not none or @field.rules_out(cell)
}
