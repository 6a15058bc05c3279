// The last check, which is that a valid polygon is also the one that was asked for.
import ./distance
import ./geometry { Bounds, Point }
import ./polygon { Outline, Polygon, rings_of }
import ./request { Kind, Request, Shape }
import ./rings { corner_at, is_nearly_collinear, is_needle_tip, lies_between, shoelace, turn_at }
import ./sight
import ./walls

pub fn is_met(wanted: Request, made: Polygon) -> Bool {
  claim if result { meets(wanted, made) }

  if made.holes.size != wanted.holes.size { return false }
  for index, hole in made.holes {
    if not is_as_asked(wanted.holes[index], hole, wanted.bounds) { return false }
  }

  is_as_asked(wanted.outline, made.outline, wanted.bounds) and has_room(wanted, made)
}

fn has_room(wanted: Request, made: Polygon) -> Bool {
  claim if result { leaves_room(wanted, made) }

  wanted.clearance == 0
    or walls.have_clearance(rings_of(made.outline, made.holes), distance.whole(wanted.clearance))
}

fn is_as_asked(shape: Shape, outline: Outline, bounds: Bounds) -> Bool {
  claim if result { fits(shape, outline, bounds) }

  outline.points.size == shape.vertices
    and outline.points.all(point => bounds.contains(point))
    and are_features_there(shape, outline.points)
    and is_of_kind(shape.kind, outline)
}

fn are_features_there(shape: Shape, ring: [Point]) -> Bool {
  claim result == has_features(shape, ring)

  var collinear = 0, nearly_collinear = 0, needles = 0
  for index in 0..ring.size {
    invariant collinear == range_list(0, index).count(i => lies_between(corner_at(ring, i)))
    invariant nearly_collinear
      == range_list(0, index).count(i => is_nearly_collinear(corner_at(ring, i)))
    invariant needles == range_list(0, index).count(i => is_needle_tip(corner_at(ring, i)))

    corner = rings.corner(ring, index)
    if corner.is_straight() { collinear += 1 }
    if corner.is_nearly_straight() { nearly_collinear += 1 }
    if corner.is_needle() { needles += 1 }
  }

  collinear == shape.collinear
    and nearly_collinear >= shape.nearly_collinear
    and needles >= shape.needles
}

fn is_of_kind(kind: Kind, outline: Outline) -> Bool {
  claim if result { has_kind(kind, outline) }

  ring = outline.points
  match kind {
    :convex => outline.inward_corners == 0
    :star => outline.center is some(center) and sight.can_see_all(center, ring)
    :right_angled => rings.count_corners(
      ring,
      corner => corner.at.x != corner.after.x and corner.at.y != corner.after.y,
    ) == 0
    :general => true
  }
}

// The outline and each hole are all that the request says.
pub spec fn meets(wanted: Request, made: Polygon) -> Bool {
  fits(wanted.outline, made.outline, wanted.bounds)
    and made.holes.size == wanted.holes.size
    and every index, hole in made.holes { fits(wanted.holes[index], hole, wanted.bounds) }
    and leaves_room(wanted, made)
}

spec fn leaves_room(wanted: Request, made: Polygon) -> Bool {
  wanted.clearance == 0
    or walls.keep_clearance(rings_of(made.outline, made.holes), 2 * wanted.clearance)
}

pub spec fn fits(shape: Shape, outline: Outline, bounds: Bounds) -> Bool {
  opaque
  outline.points.size == shape.vertices
    and is_in_box(outline.points, bounds)
    and has_features(shape, outline.points)
    and has_kind(shape.kind, outline)
}

pub spec fn is_in_box(ring: [Point], bounds: Bounds) -> Bool {
  every point in ring {
    bounds.min_x <= point.x <= bounds.max_x and bounds.min_y <= point.y <= bounds.max_y
  }
}

spec fn has_features(shape: Shape, ring: [Point]) -> Bool {
  indexes = range_list(0, ring.size)
  indexes.count(i => lies_between(corner_at(ring, i))) == shape.collinear
    and indexes.count(i => is_nearly_collinear(corner_at(ring, i))) >= shape.nearly_collinear
    and indexes.count(i => is_needle_tip(corner_at(ring, i))) >= shape.needles
}

spec fn has_kind(kind: Kind, outline: Outline) -> Bool {
  ring = outline.points
  match kind {
    :convex => every i in 0..ring.size {
      if shoelace(ring) > 0 { turn_at(ring, i) >= 0 } else { turn_at(ring, i) <= 0 }
    }
    :star => outline.center is some(center) and sight.sees_all(center, ring)
    :right_angled => every i, point in ring {
      point.x == ring[(i + 1) % ring.size].x or point.y == ring[(i + 1) % ring.size].y
    }
    :general => true
  }
}
