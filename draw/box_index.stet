// Finds the items near a place. Each item has a box, and is listed in every square cell of a coarse
// grid that its box overlaps.
import ../core/distance { Gap }
import ../core/geometry { Bounds }
import ./boxes { grown }

pub type BoxIndex<T: Plain + Equal> {
  grid: Grid,
  cells: List<List<Entry<T>>>,

  // How many items it was made for, and how many entries its cells have in all.
  pub readonly expected: Size,
  pub readonly entry_count: Size = 0,
}

type Entry<T: Plain + Equal> { box: Bounds, item: T }

type Grid { bounds: Bounds, cell_size: Int, columns: Int }

// The cells that a box overlaps, including the last column and row.
type Span { first_column: Int, last_column: Int, first_row: Int, last_row: Int }

const items_per_cell = 4

// Cells are made larger until an item takes no more than this many, on average.
pub const cells_per_item = 8

// Returns an empty index that suits about `expected` items, some of which have these boxes. Every
// box that's used with it has to be within the bounds.
pub fn BoxIndex.new(bounds: Bounds, expected: Size, boxes: [Bounds]) -> BoxIndex<T> {
  require expected >= 1, expected >= boxes.size

  even_size = (F64(bounds.point_count()) * F64(items_per_cell) / F64(expected)).sqrt()
  thin_size = max(bounds.width(), bounds.height()) / expected
  var grid = Grid.new(bounds, 1 + max(even_size.to_int() else panic("it's finite"), thin_size))
  while boxes.sum(box => grid.span(box).cell_count()) > cells_per_item * expected {
    grid = Grid.new(bounds, 2 * grid.cell_size)
  }

  cells = List.filled_by(grid.span(bounds).cell_count(), _ => List<Entry<T>>())
  BoxIndex { grid, cells, expected }
}

pub fn BoxIndex.bounds(self) -> Bounds { @grid.bounds }

// Says whether these items could be added without taking too many cells.
pub fn BoxIndex.has_room_for(self, items: [T], box_of: fn(T) -> Bounds) -> Bool {
  new_entries = items.sum(item => @grid.span(box_of(item)).cell_count())
  @entry_count + new_entries <= cells_per_item * @expected
}

// This leaves the cells' size alone, so it's for boxes like those that the index was made with.
pub fn BoxIndex.add(edit self, box: Bounds, item: T) {
  span = @grid.span(box)
  @entry_count += span.cell_count()
  for row in span.first_row..=span.last_row {
    for column in span.first_column..=span.last_column {
      @cells[@grid.cell(column, row)].push(Entry { box, item })
    }
  }
}

// Removes an item that was added with this box.
pub fn BoxIndex.remove(edit self, box: Bounds, item: T) {
  span = @grid.span(box)
  @entry_count -= span.cell_count()
  for row in span.first_row..=span.last_row {
    for column in span.first_column..=span.last_column {
      edit cell = @cells[@grid.cell(column, row)]
      at = cell.find_where(entry => entry.item == item) else panic("the item was added")
      _ = cell.swap_remove(at)
    }
  }
}

// Returns a matching item whose box overlaps this one. It tries each such item at most once.
pub fn BoxIndex.find(self, box: Bounds, matches: fn(T) -> Bool) -> T? {
  span = @grid.span(box)
  for row in span.first_row..=span.last_row {
    for column in span.first_column..=span.last_column {
      for entry in @cells[@grid.cell(column, row)] {
        if not entry.box.overlaps(box) { continue }
        if @grid.came_earlier(entry.box, span, column, row) { continue }
        if matches(entry.item) { return entry.item }
      }
    }
  }

  none
}

// Returns a matching item. It tries at least those whose boxes are within the gap of this one.
pub fn BoxIndex.find_near(self, box: Bounds, gap: Gap, matches: fn(T) -> Bool) -> T? {
  // Boxes are a whole number of steps apart along each axis. So rounding down misses none: one
  // that's beyond a reach of 2 is at least 3 away, which is more than a gap of 2½.
  reach = gap.halves / 2
  @find(grown(box, reach, @grid.bounds), matches)
}

// Counts the matching items whose boxes overlap this one.
pub fn BoxIndex.count(self, box: Bounds, matches: fn(T) -> Bool) -> Size {
  var count = 0
  @for_each(box, item => if matches(item) { count += 1 })
  count
}

// Removes every item, frees the memory that they took, and returns them.
pub fn BoxIndex.remove_all(edit self) -> List<T> {
  var items = List<T>()
  @for_each(@grid.bounds, item => items.push(item))
  for edit cell in @cells { cell = [] }
  @entry_count = 0
  items
}

// Visits each item whose box overlaps this one, once.
fn BoxIndex.for_each(self, box: Bounds, visit: fn(T)) {
  span = @grid.span(box)
  for row in span.first_row..=span.last_row {
    for column in span.first_column..=span.last_column {
      for entry in @cells[@grid.cell(column, row)] {
        if not entry.box.overlaps(box) { continue }
        if @grid.came_earlier(entry.box, span, column, row) { continue }
        visit(entry.item)
      }
    }
  }
}

fn Grid.new(bounds: Bounds, cell_size: Int) -> Grid {
  Grid { bounds, cell_size, columns: bounds.width() / cell_size + 1 }
}

fn Grid.span(self, box: Bounds) -> Span {
  Span {
    first_column: (box.min_x - @bounds.min_x) / @cell_size,
    last_column: (box.max_x - @bounds.min_x) / @cell_size,
    first_row: (box.min_y - @bounds.min_y) / @cell_size,
    last_row: (box.max_y - @bounds.min_y) / @cell_size,
  }
}

// Says whether a box in this cell reaches into an earlier row or column of the span, where a search
// has already met it.
fn Grid.came_earlier(self, box: Bounds, span: Span, column: Int, row: Int) -> Bool {
  (row > span.first_row and box.min_y < @row_start(row))
    or (column > span.first_column and box.min_x < @column_start(column))
}

fn Grid.cell(self, column: Int, row: Int) -> Int { row * @columns + column }
fn Grid.column_start(self, column: Int) -> Int { @bounds.min_x + column * @cell_size }
fn Grid.row_start(self, row: Int) -> Int { @bounds.min_y + row * @cell_size }

fn Span.cell_count(self) -> Int {
  (@last_column - @first_column + 1) * (@last_row - @first_row + 1)
}
