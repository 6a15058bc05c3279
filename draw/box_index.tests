import ../core/geometry { Point }
import ../tests/corners { Corners, box_of }
import ../tests/plain
import ./boxes { box_at }

test "a search tries each overlapping item once, and none that was removed" (
  items: List<(Corners, Bool)>,
  asked: Corners,
) {
  boxes = items.map(item => box_of(item.0))
  var index = BoxIndex<Int>.new(box_of((-10, -10, 10, 10)), boxes.size + 100, boxes)
  for id, box in boxes { index.add(box, id) }
  for id, (_, is_removed) in items {
    if is_removed { index.remove(boxes[id], id) }
  }

  expect index.entry_count == index.cells.sum(cell => cell.size)

  var tried = List<Int>()
  found = index.find(box_of(asked), id => {
    tried.push(id)
    false
  })

  expected = List
    .filled_by(items.size, id => id)
    .filter(id => not items[id].1 and boxes[id].overlaps(box_of(asked)))
  expect found is none and tried.sorted() == expected
  expect index.count(box_of(asked), id => id % 2 == 0) == expected.count(id => id % 2 == 0)
  for id in expected { expect index.find(box_of(asked), other => other == id) == id }

  kept = List.filled_by(items.size, id => id).filter(id => not items[id].1)
  expect index.remove_all().sorted() == kept
  expect index.entry_count == 0 and index.cells.all(cell => cell.is_empty())
}

test "a search near a point misses no point that's nearer than the gap, even by half a step" {
  halves = each(0..14)
  points = List.filled_by(15 * 15, i => Point { x: i % 15 - 7, y: i / 15 - 7 })
  var index = BoxIndex<Point>.new(box_of((-7, -7, 7, 7)), points.size, [])
  for point in points { index.add(box_at(point), point) }

  middle = Point { x: 0, y: 0 }
  for point in points {
    if not plain.is_nearer(point, middle, middle, halves) { continue }
    expect index.find_near(box_at(middle), Gap { halves }, other => other == point) == point
  }
}

test "large boxes get large cells, so memory stays in proportion" {
  bounds = Bounds.sized(1_000_000, 1_000_000)
  expect BoxIndex<Int>.new(bounds, 1000, List.filled(1000, bounds)).cells.size <= cells_per_item
  expect BoxIndex<Int>.new(Bounds.sized(2_000_000_000, 1), 1000, []).cells.size <= 1000
}
