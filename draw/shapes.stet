// Draws one outline of any kind.
import random { Rng }
import ../core/geometry { Bounds }
import ../core/polygon { Drawing }
import ../core/request { Shape }
import ./convex
import ./general
import ./right_angled
import ./star

// Returns a counterclockwise drawing, or none if this try didn't find one.
pub fn draw(shape: Shape, bounds: Bounds, edit rng: Rng) -> Drawing? {
  if request.refusal(shape, bounds) is not none { return none }

  Drawing { points, center } = match shape.kind {
    :convex => Drawing { points: try convex.draw(shape.vertices, bounds, edit rng) }
    :star => try star.draw(shape.vertices, bounds, edit rng)
    :right_angled => Drawing { points: try right_angled.draw(shape.vertices, bounds, edit rng) }
    :general => Drawing { points: try general.draw(shape.vertices, bounds, edit rng) }
  }

  // Any vertex may come first, so that code under test can't rely on where a ring starts.
  start = rng.below(points.size)
  Drawing { points: points[start..] + points[..start], center }
}
