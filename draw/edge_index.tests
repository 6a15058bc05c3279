import ../tests/corners { Corners, box_of, segment_of }

// Each edge is added many times over, so that there are enough of them to start with small cells.
test "edges that are added later take few cells too, and none is lost" (edges: List<Corners>) {
  repeats = 50
  bounds = box_of((-10, -10, 10, 10))
  expected = 1 + repeats * edges.size
  var indexed = EdgeIndex.new([], bounds, expected)
  for corners in edges {
    indexed.add(List.filled(repeats, segment_of(corners)))
    expect indexed.index.entry_count <= box_index.cells_per_item * expected
  }

  for corners in edges {
    expect indexed.count(box_of(corners), edge => edge == segment_of(corners))
      == repeats * edges.count(other => other == corners)
  }
}
