// Draws a ring whose edges are all level or upright, by carving notches out of a block.
//
// The block is a coarse grid of cells, so a notch can be checked by looking at the cells around it.
// The lines between cells are then spread unevenly over the box, at least the clearance apart.
import random { Rng }
import ../core/geometry { Bounds, Point }

// With this many cells for each corner, notches have room to vary.
const cells_per_corner = 8

// After this many notches in a row that don't fit, the block is taken to be used up.
const patience = 500

type Cell { x: Int, y: Int }

// The cells from `left` and `bottom` up to, but not including, `right` and `top`.
type Notch { left: Int, bottom: Int, right: Int, top: Int }

// The solid cells always make one piece with no hole, and never meet at only a corner.
type Block { columns: Int, rows: Int, solid: List<Bool> }

// Returns a counterclockwise ring with no straight corner, or none if this try didn't find one.
pub fn draw(corners: Size, bounds: Bounds, clearance: Int, edit rng: Rng) -> List<Point>? {
  require corners >= 4, corners % 2 == 0, min(bounds.width(), bounds.height()) >= max(1, clearance)

  pitch = max(1, clearance)
  var block = Block.new(corners * cells_per_corner, bounds.width() / pitch, bounds.height() / pitch)
  if not block.carve_to(corners, edit rng) { return none }

  xs = grid_lines(block.columns + 1, bounds.min_x, bounds.max_x, pitch, edit rng)
  ys = grid_lines(block.rows + 1, bounds.min_y, bounds.max_y, pitch, edit rng)
  block.trace().map(corner => Point { x: xs[corner.x], y: ys[corner.y] })
}

// Returns coordinates that rise by at least `pitch`, one from each of `count` equal parts of the
// range.
fn grid_lines(count: Size, low: Int, high: Int, pitch: Int, edit rng: Rng) -> List<Int> {
  length = high - low + pitch
  starts = List.filled_by(count + 1, i => low + Int(i128(length) * i128(i) / i128(count)))
  List.filled_by(count, i => rng.between(starts[i], starts[i + 1] - pitch))
}

// Returns a solid block of about this many cells, which is square unless the box is too thin.
fn Block.new(cells: Size, most_columns: Int, most_rows: Int) -> Block {
  rows = min(most_rows, max(cells.isqrt(), cells.ceil_div(most_columns)))
  columns = min(most_columns, cells.ceil_div(rows))
  Block { columns, rows, solid: List.filled(columns * rows, true) }
}

fn Block.border(self) -> List<Cell> {
  var cells = List<Cell>()
  for x in 0..@columns { cells.extend([Cell { x, y: 0 }, Cell { x, y: @rows - 1 }]) }
  for y in 0..@rows {
    cells.extend([Cell { x: 0, y }, Cell { x: @columns - 1, y }])
  }

  cells
}

// Carves until the block has exactly this many corners. Returns false if it gets stuck first.
fn Block.carve_to(edit self, corners: Size, edit rng: Rng) -> Bool {
  // A crowded block can't spare the cells for broad notches. Nor can a large one, which is carved
  // at many scales in turn, and loses a share of its cells at each.
  roominess = min(1.0, F64(@solid.size) / F64(corners * cells_per_corner))
  fatness = roominess * roominess * min(1.0, (10.0 / F64(corners)).sqrt())

  // Notches start from these cells, each of which was on the boundary when it was added.
  var shore = @border()
  var count = 4, misses = 0
  while count < corners {
    if misses == patience { return false }
    misses += 1

    at = rng.below(shore.size)
    if not @is_solid(shore[at]) {
      _ = shore.swap_remove(at)
      continue
    }

    // Early notches are long, and later ones add detail to their sides.
    length = min(0.7, 2.5 / F64(count + misses).sqrt()) * (0.2 + 0.8 * rng.float())
    breadth = length * fatness * rng.float()
    notch = @random_notch(shore[at], length, breadth, edit rng)
    if not @can_carve(notch) { continue }
    gain = @corners_gained(notch)
    if gain <= 0 or count + gain > corners { continue }

    @carve(notch)
    shore.append(notch.surrounding_cells().filter(cell => @is_solid(cell)))
    count += gain
    misses = 0
  }

  true
}

// Returns a notch that covers the cell. Its length and breadth are shares of the block's side.
fn Block.random_notch(self, cell: Cell, length: F64, breadth: F64, edit rng: Rng) -> Notch {
  (share_x, share_y) = if rng.chance(0.5) { (length, breadth) } else { (breadth, length) }

  // In a long, thin block, the share is of a square with the same area.
  side = F64(@solid.size).sqrt()
  width = 1 + (share_x * side).to_int_clamped(0, @columns - 1)
  height = 1 + (share_y * side).to_int_clamped(0, @rows - 1)
  left = notch_start(cell.x, width, @columns, edit rng)
  bottom = notch_start(cell.y, height, @rows, edit rng)
  Notch { left, bottom, right: left + width, top: bottom + height }
}

// A notch runs either way from its cell. One that would stick out of the block is slid back in,
// since cutting it short would leave only a nick.
fn notch_start(cell: Int, length: Int, limit: Int, edit rng: Rng) -> Int {
  if rng.chance(0.5) { min(cell, limit - length) } else { max(cell + 1 - length, 0) }
}

// The cells around a notch have to be one solid run and one empty run. With more, carving it would
// cut the block in two, and with fewer it would make a hole or leave nothing.
fn Block.can_carve(self, notch: Notch) -> Bool {
  around = notch.surrounding_cells()
  var changes = 0, was_solid = @is_solid(around[around.size - 1]), has_mouth = false
  for cell in around {
    is_solid = @is_solid(cell)
    if is_solid != was_solid { changes += 1 }
    was_solid = is_solid

    // An empty cell that's only diagonal to the notch would pinch the outline to a point.
    is_alongside = notch.left <= cell.x < notch.right or notch.bottom <= cell.y < notch.top
    if is_alongside and not is_solid { has_mouth = true }
  }

  changes == 2 and has_mouth
}

// A grid point is a corner if an odd number of its four cells are solid.
fn Block.corners_gained(self, notch: Notch) -> Int {
  var gain = 0
  for y in notch.bottom..=notch.top {
    for x in notch.left..=notch.right {
      cells = [
        Cell { x, y },
        Cell { x: x - 1, y },
        Cell { x, y: y - 1 },
        Cell { x: x - 1, y: y - 1 },
      ]
      before = cells.count(cell => @is_solid(cell))
      after = cells.count(cell => @is_solid(cell) and not notch.covers(cell))
      gain += after % 2 - before % 2
    }
  }

  gain
}

fn Block.carve(edit self, notch: Notch) {
  for y in notch.bottom..notch.top {
    for x in notch.left..notch.right { @solid[y * @columns + x] = false }
  }
}

fn Block.is_solid(self, cell: Cell) -> Bool {
  0 <= cell.x < @columns and 0 <= cell.y < @rows and @solid[cell.y * @columns + cell.x]
}

table Heading | step_x: Int | step_y: Int | left_x: Int | left_y: Int {
  // The last two columns lead from a grid point to the cell that's ahead and on the left.
  east        | 1           | 0           | 0           | 0
  north       | 0           | 1           | -1          | 0
  west        | -1          | 0           | -1          | -1
  south       | 0           | -1          | 0           | -1
}

fn Heading.turned(self, left_turns: Int) -> Heading { Heading.all[(Int(self) + left_turns) % 4] }

fn Heading.cell_on_left(self, from: Cell) -> Cell {
  Cell { x: from.x + @left_x, y: from.y + @left_y }
}

// Walks the boundary with the solid cells on the left. Each corner is given as the cell whose lower
// left corner it is.
fn Block.trace(self) -> List<Cell> {
  first = @solid.find(true) else panic("carving always leaves a cell")
  start = Cell { x: first % @columns, y: first / @columns }

  var corners = List<Cell>(), at = start, heading = Heading.east
  loop {
    at = Cell { x: at.x + heading.step_x, y: at.y + heading.step_y }
    if not @is_solid(heading.cell_on_left(at)) {
      corners.push(at)
      heading = heading.turned(1)
    } else if @is_solid(heading.turned(3).cell_on_left(at)) {
      corners.push(at)
      heading = heading.turned(3)
    }

    if at == start { return corners }
  }
}

fn Notch.covers(self, cell: Cell) -> Bool { @left <= cell.x < @right and @bottom <= cell.y < @top }

// Returns the cells just outside, in counterclockwise order.
fn Notch.surrounding_cells(self) -> List<Cell> {
  var cells = List<Cell>()
  for x in @left - 1..@right { cells.push(Cell { x, y: @bottom - 1 }) }
  for y in @bottom - 1..@top { cells.push(Cell { x: @right, y }) }
  for x in reverse @left..@right + 1 { cells.push(Cell { x, y: @top }) }
  for y in reverse @bottom..@top + 1 { cells.push(Cell { x: @left - 1, y }) }
  cells
}
