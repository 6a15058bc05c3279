// Draws random polygons on an integer grid, to order.
//
//     shape = polygons.Shape { kind: :convex, vertices: 12 }
//     request = polygons.Request { outline: shape, bounds: polygons.Bounds.sized(640, 480) }
//     polygon = polygons.generate(request, seed: 7)

pub module

import random
import ./core/conformance
import ./core/failures
import ./core/geometry
import ./core/polygon
import ./core/refusals
import ./core/request as asked
import ./draw/holes
import ./draw/shapes
import ./draw/spots

pub type Coordinate = geometry.Coordinate
pub type Point = geometry.Point
pub type Bounds = geometry.Bounds

pub type Request = asked.Request
pub type Shape = asked.Shape
pub type Kind = asked.Kind
pub type Attempts = asked.Attempts
pub type Clearance = asked.Clearance
pub type SpotCount = asked.SpotCount

pub type Polygon = polygon.Polygon
pub type Outline = polygon.Outline

pub type Impossible = failures.Impossible
pub type Part = failures.Part
pub type Reason = failures.Reason
pub type OutOfAttempts = failures.OutOfAttempts

// Returns a polygon that meets the request in full, or fails with Impossible or OutOfAttempts. The
// same request and seed give the same result, since it uses nothing else.
pub fn generate(request: Request, seed: Int) -> Polygon fails Impossible | OutOfAttempts
    uses nothing {
  claim if succeeds { conformance.meets(request, result) }
  claim attempt.calls.size <= request.attempts
  claim if fails Impossible(why) { refusals.is_fair(request, why) }
  claim if fails Impossible(_) { attempt never called }
  claim if fails OutOfAttempts(_) { attempt.calls.size == request.attempts }

  refusals.refuse_if_impossible(request)

  var rng = random.new(seed), stuck_on = Part.outline
  for _ in 0..request.attempts {
    made = attempt(request, edit rng) catch Stuck(stuck) {
      stuck_on = stuck.part
      continue
    }

    return made
  }

  fail OutOfAttempts { part: stuck_on, attempts: request.attempts }
}

type Stuck { part: Part }

// Draws a new outline, cuts the holes in it, and finds the spots.
fn attempt(request: Request, edit rng: random.Rng) -> Polygon {
  outer = shapes.draw(request.outline, request.bounds, request.clearance, edit rng)
    else fail Stuck { part: :outline }
  inner = holes.place(request.holes, outer.points, request.clearance, edit rng) catch no_room {
    fail Stuck { part: :hole(no_room.hole) }
  }

  // The spots come last, so that they don't change what a seed draws. Only a star has a center.
  standing = spots.place(
    request.spots,
    outer,
    inner,
    request.clearance,
    edit rng,
    first: outer.center,
  ) else fail Stuck { part: :spots }

  // A bad drawing would be a bug, which another attempt would only hide.
  made = polygon.assemble(outer, inner, standing) else panic("an invalid polygon was drawn")
  if not conformance.is_met(request, made) {
    panic("a polygon was drawn that doesn't meet the request")
  }

  made
}
