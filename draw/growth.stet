// Draws a star or a general ring that keeps a clearance. Random points nearly always come too close
// to some edge, so this starts from a large convex ring, and bends its edges wherever there's room.
import random { Rng }
import ../core/geometry { Bounds, Point, Segment, turn }
import ../core/polygon { Drawing }
import ../core/request { Kind }
import ../core/rings
import ./bends { Bending }
import ./boxes { box_at, grown }
import ./convex
import ./scatter
import ./vectors

const tries_per_edge = 8

// After this many passes that run out of edges to bend, the ring is taken to be full.
const patience = 30

// Returns a counterclockwise ring with no straight corner, or none if this try didn't find one.
pub fn draw(kind: Kind, corners: Size, bounds: Bounds, clearance: Int, edit rng: Rng) -> Drawing? {
  require kind == :star or kind == :general, corners >= 3, clearance >= 1

  start = try convex.draw_spaced(rng.between(3, min(corners, 5)), bounds, clearance, edit rng)
  var drawing = Drawing { points: start }
  if kind == :star { drawing.center = try middle_of(start) }

  // A star's tips keep out of a core, which is this share of the way to the box's border.
  core = 0.15 + 0.55 * rng.float()

  var passes_left = patience
  while drawing.points.size < corners {
    size = drawing.points.size
    goal = min(corners, size + size / 2)
    var work = Bending.new(drawing, kind, bounds, clearance, goal), count = size
    for index in roomiest_first(drawing, edit rng) {
      if count == goal { break }
      edge = rings.edge(work.ring, index)
      for tried in 0..tries_per_edge {
        // A crowded star has no room for long spikes, but may have for a dent.
        point = if drawing.center is some(center) and tried < tries_per_edge / 2 {
          point_in_wedge(edge, center, core, bounds, edit rng)
        } else {
          point_near(edge, bounds, clearance, edit rng)
        }

        if work.bend(index, point) {
          count += 1
          break
        }
      }
    }

    // Passes gain less and less, so there's no use in going on if this rate isn't enough.
    if count < goal {
      passes_left -= 1
      if (count - size + 1) * passes_left < corners - count { return none }
    }

    drawing.points = work.points()
  }

  // A bend can reach around all the rest of a small ring, which turns it inside out.
  if rings.twice_signed_area(drawing.points) < 0 { drawing.points.reverse() }
  drawing
}

// Returns the mean of a convex ring's corners, or none if that isn't strictly inside once rounded.
fn middle_of(ring: [Point]) -> Point? {
  middle = Point {
    x: ring.sum(point => point.x).floor_div(ring.size),
    y: ring.sum(point => point.y).floor_div(ring.size),
  }

  if rings.count_corners(ring, corner => turn(corner.at, corner.after, middle) <= 0) > 0 {
    return none
  }

  middle
}

// Orders the edges roughly by length, or a star's by the area of their wedges, so that the corners
// are spread over the whole ring.
fn roomiest_first(drawing: Drawing, edit rng: Rng) -> List<Int> {
  room = List.filled_by(drawing.points.size, index => {
    Segment { from, to } = rings.edge(drawing.points, index)
    size = if drawing.center is some(center) {
      F64(turn(from, to, center))
    } else {
      length(from, to)
    }

    size * (1.0 + rng.float())
  })

  List.filled_by(room.size, index => index).sorted_by(index => -room[index])
}

fn length(from: Point, to: Point) -> F64 {
  step = vectors.between(from, to)
  F64(step.dot(step)).sqrt()
}

// Picks a point from a square around the edge's middle, which is a little wider than it's long.
fn point_near(edge: Segment, bounds: Bounds, clearance: Int, edit rng: Rng) -> Point {
  middle = Point { x: (edge.from.x + edge.to.x) / 2, y: (edge.from.y + edge.to.y) / 2 }
  reach = (0.6 * length(edge.from, edge.to)).to_int() else panic("it's finite")
  around = grown(box_at(middle), max(reach, 2 * clearance), bounds)
  scatter.random_point(around, edit rng)
}

// Picks a point on a ray through the middle of an edge's wedge, between the core and the border.
fn point_in_wedge(edge: Segment, center: Point, core: F64, bounds: Bounds, edit rng: Rng) -> Point {
  share = 0.25 + 0.5 * rng.float()
  from_weight = share / length(center, edge.from)
  to_weight = (1.0 - share) / length(center, edge.to)
  x = from_weight * F64(edge.from.x - center.x) + to_weight * F64(edge.to.x - center.x)
  y = from_weight * F64(edge.from.y - center.y) + to_weight * F64(edge.to.y - center.y)

  room_x = if x > 0.0 { bounds.max_x - center.x } else { center.x - bounds.min_x }
  room_y = if y > 0.0 { bounds.max_y - center.y } else { center.y - bounds.min_y }
  to_border = 1.0 / max(x.abs() / F64(room_x), y.abs() / F64(room_y))
  reach = to_border * (core + (1.0 - core) * rng.float())
  Point {
    x: (F64(center.x) + reach * x).round().to_int_clamped(bounds.min_x, bounds.max_x),
    y: (F64(center.y) + reach * y).round().to_int_clamped(bounds.min_y, bounds.max_y),
  }
}
