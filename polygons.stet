// Draws random polygons on an integer grid, to order.
//
//     shape = polygons.Shape { kind: :convex, vertices: 12 }
//     request = polygons.Request { outline: shape, bounds: polygons.Bounds.sized(640, 480) }
//     polygon = polygons.generate(request, seed: 7)

pub module

import random
import ./core/geometry
import ./core/polygon
import ./core/request as asked
import ./draw/shapes

pub type Coordinate = geometry.Coordinate
pub type Point = geometry.Point
pub type Bounds = geometry.Bounds

pub type Request = asked.Request
pub type Shape = asked.Shape
pub type Kind = asked.Kind
pub type Attempts = asked.Attempts

pub type Polygon = polygon.Polygon
pub type Outline = polygon.Outline

pub type Impossible = asked.Impossible
pub type Reason = asked.Reason
pub type OutOfAttempts = asked.OutOfAttempts

// Returns a polygon that meets the request in full, or fails with Impossible or OutOfAttempts. The
// same request and seed give the same result.
pub fn generate(request: Request, seed: Int) -> Polygon fails Impossible | OutOfAttempts {
  claim if succeeds { result.outline.points.size == request.outline.vertices }
  claim if succeeds {
    every point in result.outline.points { request.bounds.contains(point) }
  }

  asked.refuse_if_impossible(request)

  var rng = random.new(seed)
  for _ in 0..request.attempts {
    outer = shapes.draw(request.outline, request.bounds, edit rng) else continue

    // A bad drawing would be a bug, which another attempt would only hide.
    made = polygon.assemble(outer, []) else panic("an invalid polygon was drawn")
    if not asked.is_as_asked(
      request.outline, made.outline.points, made.outline.center, request.bounds,
    ) {
      panic("a polygon was drawn that doesn't meet the request")
    }

    return made
  }

  fail OutOfAttempts { attempts: request.attempts }
}
