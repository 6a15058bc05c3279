// Draws one outline of any kind, with its awkward features.
import random { Rng }
import ../core/geometry { Bounds, Point }
import ../core/polygon { Drawing }
import ../core/refusals { refusal }
import ../core/request { Shape }
import ./collinear
import ./convex
import ./general
import ./growth
import ./hairlines
import ./right_angled
import ./star

// How many steps of the real grid make one step of a coarser one, along each axis.
type Scale { x: Int, y: Int }

// Returns a counterclockwise drawing, or none if this try didn't find one.
pub fn draw(shape: Shape, bounds: Bounds, clearance: Int, edit rng: Rng) -> Drawing? {
  if refusal(shape, bounds, clearance) is not none { return none }

  // A random edge passes through few grid points. If they're too few for the collinear corners, the
  // ring is drawn again on a coarser grid, whose every step has some.
  bare = request.without_features(shape)
  var scale = Scale { x: 1, y: 1 }
  loop {
    coarse = try draw_bare(bare, scale.shrink(bounds), scale.steps_in(clearance), edit rng)
    drawing = scale.enlarge(coarse, bounds, edit rng)
    corners = try hairlines.add(drawing, shape, bounds, clearance, edit rng)
    if collinear.add(corners, shape.collinear, edit rng) is some(points) {
      // Any vertex may come first, so that code under test can't rely on where a ring starts.
      start = rng.below(points.size)
      return Drawing { points: points[start..] + points[..start], center: drawing.center }
    }

    scale = try scale.coarser(bare, bounds, clearance)
  }
}

fn draw_bare(bare: Shape, bounds: Bounds, clearance: Int, edit rng: Rng) -> Drawing? {
  corners = bare.vertices
  match bare.kind {
    :convex if clearance > 0 => Drawing {
      points: try convex.draw_spaced(corners, bounds, clearance, edit rng),
    }
    :star | :general if clearance > 0 =>
      growth.draw(bare.kind, corners, bounds, clearance, edit rng)
    :convex => Drawing { points: try convex.draw(corners, bounds, edit rng) }
    :star => star.draw(corners, bounds, edit rng)
    :right_angled => Drawing { points: try right_angled.draw(corners, bounds, clearance, edit rng) }
    :general => Drawing { points: try general.draw(corners, bounds, edit rng) }
  }
}

// Coarsens each axis that would still have room for the shape. Returns none if neither would.
fn Scale.coarser(self, bare: Shape, bounds: Bounds, clearance: Int) -> Scale? {
  x = @x + @x.ceil_div(3)
  y = @y + @y.ceil_div(3)
  for scale in [Scale { x, y }, Scale { x, y: @y }, Scale { x: @x, y }] {
    if refusal(bare, scale.shrink(bounds), scale.steps_in(clearance)) is none { return scale }
  }

  none
}

// Returns how many coarse steps are sure to cover a distance, whichever way they go.
fn Scale.steps_in(self, distance: Int) -> Int { distance.ceil_div(min(@x, @y)) }

fn Scale.shrink(self, bounds: Bounds) -> Bounds {
  Bounds {
    ..bounds,
    max_x: bounds.min_x + bounds.width() / @x,
    max_y: bounds.min_y + bounds.height() / @y,
  }
}

// Maps a drawing from the shrunken box to the real one, and shifts it within the room that's left.
fn Scale.enlarge(self, drawing: Drawing, bounds: Bounds, edit rng: Rng) -> Drawing {
  origin = Point {
    x: bounds.min_x + rng.between(0, bounds.width() % @x),
    y: bounds.min_y + rng.between(0, bounds.height() % @y),
  }

  Drawing {
    points: drawing.points.map(point => @enlarge_point(point, bounds, origin)),
    center: drawing.center.map(point => @enlarge_point(point, bounds, origin)),
  }
}

fn Scale.enlarge_point(self, point: Point, bounds: Bounds, origin: Point) -> Point {
  Point { x: origin.x + (point.x - bounds.min_x) * @x, y: origin.y + (point.y - bounds.min_y) * @y }
}
