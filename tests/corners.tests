// Small segments and boxes, each from two generated corners, for the tests of the indexes.
import ../core/geometry { Bounds, Point, Segment }

pub type Small = Int where -10 <= it <= 10
pub type Corners = (Small, Small, Small, Small)

pub fn segment_of(corners: Corners) -> Segment {
  (x, y, other_x, other_y) = corners
  Segment { from: Point { x, y }, to: Point { x: other_x, y: other_y } }
}

pub fn box_of(corners: Corners) -> Bounds { segment_of(corners).bounds() }
