// Finds the items near a place. Each item has a box, and is listed in every square cell of a coarse
// grid that its box overlaps.
import ../core/geometry { Bounds, Point, Segment }
import ../core/rings
import ./boxes { grown }

pub type BoxIndex<T: Plain + Equal> {
  grid: Grid,
  cells: List<List<Entry<T>>>,

  // How many items it was made for, and how many entries its cells have in all.
  expected: Size,
  entry_count: Size = 0,
}

type Entry<T: Plain + Equal> { box: Bounds, item: T }

type Grid { area: Bounds, cell_size: Int }

// The cells that a box overlaps, including the last column and row.
type Span { first_column: Int, last_column: Int, first_row: Int, last_row: Int }

const items_per_cell = 4

// Cells are made larger until an item takes no more than this many, on average.
const cells_per_item = 8

// Returns an empty index that suits about `expected` items, some of which have these boxes. Every
// box that's used with it has to be within the area.
pub fn BoxIndex.new(area: Bounds, expected: Size, boxes: [Bounds]) -> BoxIndex<T> {
  require expected >= 1, expected >= boxes.size

  even_size = (F64(area.point_count()) * F64(items_per_cell) / F64(expected)).sqrt()
  thin_size = max(area.width(), area.height()) / expected
  var grid = Grid {
    area,
    cell_size: 1 + max(even_size.to_int() else panic("it's finite"), thin_size),
  }

  while boxes.sum(box => grid.span(box).cell_count()) > cells_per_item * expected {
    grid.cell_size *= 2
  }

  cells = List.filled_by(grid.span(area).cell_count(), _ => List<Entry<T>>())
  BoxIndex { grid, cells, expected }
}

// Returns an index of a ring's edges, which suits about `expected` edges in all.
pub fn of_edges(ring: [Point], area: Bounds, expected: Size) -> BoxIndex<Segment> {
  of_segments(rings.edges(ring), area, expected)
}

pub fn of_segments(edges: [Segment], area: Bounds, expected: Size) -> BoxIndex<Segment> {
  var index = BoxIndex<Segment>.new(area, expected, edges.map(edge => edge.bounds()))
  for edge in edges { index.add(edge.bounds(), edge) }
  index
}

// Adds edges of any length, up to the number that was expected. If they'd take too many cells, the
// index is made again. That at least doubles the cells' size, so it's rare.
pub fn add_segments(edit index: BoxIndex<Segment>, take edges: List<Segment>) {
  new_entries = edges.sum(edge => index.grid.span(edge.bounds()).cell_count())
  if index.entry_count + new_entries <= cells_per_item * index.expected {
    for edge in edges { index.add(edge.bounds(), edge) }
    return
  }

  _ = index.find(index.grid.area, edge => {
    edges.push(edge)
    false
  })

  // The old cells are freed first, so that there's never memory in use for both.
  index.cells.clear()
  index = of_segments(edges, index.grid.area, index.expected)
}

// This leaves the cells' size alone, so it's for boxes like those that the index was made with.
pub fn BoxIndex.add(edit self, box: Bounds, item: T) {
  span = @grid.span(box)
  @entry_count += span.cell_count()
  for row in span.first_row..=span.last_row {
    for column in span.first_column..=span.last_column {
      @cells[@grid.cell(column, row)].push(Entry { box, item })
    }
  }
}

// Removes an item that was added with this box.
pub fn BoxIndex.remove(edit self, box: Bounds, item: T) {
  span = @grid.span(box)
  @entry_count -= span.cell_count()
  for row in span.first_row..=span.last_row {
    for column in span.first_column..=span.last_column {
      edit cell = @cells[@grid.cell(column, row)]
      at = cell.find_where(entry => entry.item == item) else panic("the item was added")
      _ = cell.swap_remove(at)
    }
  }
}

// Returns a matching item whose box overlaps this one. It tries each such item at most once.
pub fn BoxIndex.find(self, box: Bounds, matches: fn(T) -> Bool) -> T? {
  span = @grid.span(box)
  for row in span.first_row..=span.last_row {
    for column in span.first_column..=span.last_column {
      for entry in @cells[@grid.cell(column, row)] {
        if not entry.box.overlaps(box) { continue }

        // An item that reaches into an earlier row or column has been tried there.
        if row > span.first_row and entry.box.min_y < @grid.row_start(row) { continue }
        if column > span.first_column and entry.box.min_x < @grid.column_start(column) { continue }
        if matches(entry.item) { return entry.item }
      }
    }
  }

  none
}

// Returns a matching item whose box is within `reach` of this one, along both axes.
pub fn BoxIndex.find_near(self, box: Bounds, reach: Int, matches: fn(T) -> Bool) -> T? {
  @find(grown(box, reach, @grid.area), matches)
}

// Counts the matching items whose boxes overlap this one.
pub fn BoxIndex.count(self, box: Bounds, matches: fn(T) -> Bool) -> Size {
  var count = 0
  _ = @find(box, item => {
    if matches(item) { count += 1 }
    false
  })

  count
}

fn Grid.span(self, box: Bounds) -> Span {
  Span {
    first_column: (box.min_x - @area.min_x) / @cell_size,
    last_column: (box.max_x - @area.min_x) / @cell_size,
    first_row: (box.min_y - @area.min_y) / @cell_size,
    last_row: (box.max_y - @area.min_y) / @cell_size,
  }
}

fn Grid.cell(self, column: Int, row: Int) -> Int { row * (@area.width() / @cell_size + 1) + column }
fn Grid.column_start(self, column: Int) -> Int { @area.min_x + column * @cell_size }
fn Grid.row_start(self, row: Int) -> Int { @area.min_y + row * @cell_size }

fn Span.cell_count(self) -> Int {
  (@last_column - @first_column + 1) * (@last_row - @first_row + 1)
}
