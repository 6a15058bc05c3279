// Finds the edges near a place. Its memory is in proportion to their number, however long they are.
import ../core/distance { Gap }
import ../core/geometry { Bounds, Segment }
import ./box_index { BoxIndex }

pub type EdgeIndex { index: BoxIndex<Segment> }

// It starts with these edges, and may come to have `expected`. All have to be within the bounds.
pub fn EdgeIndex.new(edges: [Segment], bounds: Bounds, expected: Size) -> EdgeIndex {
  var index = BoxIndex<Segment>.new(bounds, expected, boxes_of(edges))
  fill(edit index, edges)
  EdgeIndex { index }
}

// If the edges would take too many cells, the index is made again first. That at least doubles the
// cells' size, so it's rare.
pub fn EdgeIndex.add(edit self, edges: [Segment]) {
  if not @index.has_room_for(edges, edge => edge.bounds()) {
    // The old cells are freed first, so that there's never memory in use for both.
    kept = @index.remove_all()
    @index =
      BoxIndex<Segment>.new(@index.bounds(), @index.expected, boxes_of(kept) + boxes_of(edges))
    fill(edit @index, kept)
  }

  fill(edit @index, edges)
}

pub fn EdgeIndex.remove(edit self, edge: Segment) { @index.remove(edge.bounds(), edge) }

// These search by the edges' boxes, as a BoxIndex does.
pub fn EdgeIndex.find(self, box: Bounds, matches: fn(Segment) -> Bool) -> Segment? {
  @index.find(box, matches)
}

pub fn EdgeIndex.find_near(self, box: Bounds, gap: Gap, matches: fn(Segment) -> Bool) -> Segment? {
  @index.find_near(box, gap, matches)
}

pub fn EdgeIndex.count(self, box: Bounds, matches: fn(Segment) -> Bool) -> Size {
  @index.count(box, matches)
}

fn boxes_of(edges: [Segment]) -> List<Bounds> { edges.map(edge => edge.bounds()) }

fn fill(edit index: BoxIndex<Segment>, edges: [Segment]) {
  for edge in edges { index.add(edge.bounds(), edge) }
}
