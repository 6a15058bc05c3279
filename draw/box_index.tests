import ../core/geometry { Point, Segment }

type Small = Int where -10 <= it <= 10
type Corners = (Small, Small, Small, Small)

fn segment_of(corners: Corners) -> Segment {
  (x, y, other_x, other_y) = corners
  Segment { from: Point { x, y }, to: Point { x: other_x, y: other_y } }
}

fn box_of(corners: Corners) -> Bounds { segment_of(corners).bounds() }

test "a search tries each overlapping item once, and none that was removed" (
  items: List<(Corners, Bool)>,
  asked: Corners,
) {
  boxes = items.map(item => box_of(item.0))
  var index = BoxIndex<Int>.new(box_of((-10, -10, 10, 10)), boxes.size + 100, boxes)
  for id, box in boxes { index.add(box, id) }
  for id, (_, is_removed) in items {
    if is_removed { index.remove(boxes[id], id) }
  }

  var tried = List<Int>()
  found = index.find(box_of(asked), id => {
    tried.push(id)
    false
  })

  expected = List
    .filled_by(items.size, id => id)
    .filter(id => not items[id].1 and boxes[id].overlaps(box_of(asked)))
  expect found is none and tried.sorted() == expected
  expect index.count(box_of(asked), id => id % 2 == 0) == expected.count(id => id % 2 == 0)
  for id in expected { expect index.find(box_of(asked), other => other == id) == id }
}

test "large boxes get large cells, so memory stays in proportion" {
  area = Bounds.sized(1_000_000, 1_000_000)
  expect BoxIndex<Int>.new(area, 1000, List.filled(1000, area)).cells.size <= cells_per_item
  expect BoxIndex<Int>.new(Bounds.sized(2_000_000_000, 1), 1000, []).cells.size <= 1000
}

// Each edge is added many times over, so that there are enough of them to start with small cells.
test "edges that are added later take few cells too, and none is lost" (edges: List<Corners>) {
  repeats = 50
  area = box_of((-10, -10, 10, 10))
  expected = 1 + repeats * edges.size
  var index = of_segments([], area, expected)
  for corners in edges {
    add_segments(edit index, List.filled(repeats, segment_of(corners)))
    expect index.cells.sum(cell => cell.size) <= cells_per_item * expected
  }

  for corners in edges {
    expect index.count(box_of(corners), edge => edge == segment_of(corners))
      == repeats * edges.count(other => other == corners)
  }
}
