// The last check, which is that a valid polygon is also the one that was asked for.
import ./distance { are_spaced, is_away_from }
import ./geometry { Bounds, Point, Segment }
import ./polygon { Outline, Polygon, rings_of }
import ./request { Kind, Request, Shape }
import ./rings { corner_at, is_nearly_collinear, is_needle_tip, lies_between, shoelace, turn_at }
import ./sight
import ./walls

pub fn is_met(wanted: Request, made: Polygon) -> Bool {
  claim if result { meets(wanted, made) }

  if made.holes.size != wanted.holes.size or made.spots.size != wanted.spots { return false }
  for index, hole in made.holes {
    if not is_as_asked(wanted.holes[index], hole, wanted.bounds) { return false }
  }

  if wanted.outline.kind == :star and made.spots.first() is some(first) {
    if made.outline.center != first { return false }
  }

  is_as_asked(wanted.outline, made.outline, wanted.bounds) and has_room(wanted, made)
}

fn has_room(wanted: Request, made: Polygon) -> Bool {
  claim if result { leaves_room(wanted, made) }

  if wanted.clearance == 0 { return true }

  all_rings = rings_of(made.outline, made.holes)
  walls.have_clearance(all_rings, distance.whole(wanted.clearance))
    and are_off_walls(made.spots, all_rings, wanted.clearance)
    and are_spread_out(made.spots, wanted.clearance)
}

fn are_off_walls(spots: [Point], all_rings: [List<Point>], clearance: Int) -> Bool {
  claim if result { keep_off_walls(spots, all_rings, clearance) }

  if spots.is_empty() { return true }
  all_walls = walls.of_rings(all_rings)

  // The search lets a point be at a wall's end.
  taken = Set.of(spots)
  all_walls.all(wall => not taken.has(wall.from) and not taken.has(wall.to))
    and walls.are_clear(spots, all_walls, distance.half_of(clearance))
}

// To the other spots, each is a wall of no length.
fn are_spread_out(spots: [Point], clearance: Int) -> Bool {
  claim if result { keep_apart(spots, clearance) }

  posts = spots.map(spot => Segment { from: spot, to: spot })
  prove every one in spots {
    every other in spots {
      posts.has(Segment { from: other, to: other })
        and is_away_from(one, Segment { from: other, to: other }, 2 * clearance)
          == are_spaced(one, other, 2 * clearance)
    }
  } by {
    distance.point_is_wall(one, other, 2 * clearance)
  }

  walls.are_clear(spots, posts, distance.whole(clearance))
}

fn is_as_asked(shape: Shape, outline: Outline, bounds: Bounds) -> Bool {
  claim if result { fits(shape, outline, bounds) }

  outline.points.size == shape.vertices
    and outline.points.all(point => bounds.contains(point))
    and are_features_there(shape, outline.points)
    and is_of_kind(shape.kind, outline)
}

fn are_features_there(shape: Shape, ring: [Point]) -> Bool {
  claim result == has_features(shape, ring)

  var collinear = 0, nearly_collinear = 0, needles = 0
  for index in 0..ring.size {
    invariant collinear == range_list(0, index).count(i => lies_between(corner_at(ring, i)))
    invariant nearly_collinear
      == range_list(0, index).count(i => is_nearly_collinear(corner_at(ring, i)))
    invariant needles == range_list(0, index).count(i => is_needle_tip(corner_at(ring, i)))

    corner = rings.corner(ring, index)
    if corner.is_straight() { collinear += 1 }
    if corner.is_nearly_straight() { nearly_collinear += 1 }
    if corner.is_needle() { needles += 1 }
  }

  collinear == shape.collinear
    and nearly_collinear >= shape.nearly_collinear
    and needles >= shape.needles
}

fn is_of_kind(kind: Kind, outline: Outline) -> Bool {
  claim if result { has_kind(kind, outline) }

  ring = outline.points
  match kind {
    :convex => outline.inward_corners == 0
    :star => outline.center is some(center) and sight.can_see_all(center, ring)
    :right_angled => rings.count_corners(
      ring,
      corner => corner.at.x != corner.after.x and corner.at.y != corner.after.y,
    ) == 0
    :general => true
  }
}

// The outline and each hole are all that the request says.
pub spec fn meets(wanted: Request, made: Polygon) -> Bool {
  fits(wanted.outline, made.outline, wanted.bounds)
    and made.holes.size == wanted.holes.size
    and every index, hole in made.holes { fits(wanted.holes[index], hole, wanted.bounds) }
    and made.spots.size == wanted.spots
    and leaves_room(wanted, made)
    and starts_at_center(wanted, made)
}

// That all of the outline can be seen from its center is part of being a star.
spec fn starts_at_center(wanted: Request, made: Polygon) -> Bool {
  wanted.outline.kind != :star
    or made.spots.is_empty()
    or (made.outline.center is some(center) and made.spots[0] == center)
}

spec fn leaves_room(wanted: Request, made: Polygon) -> Bool {
  all_rings = rings_of(made.outline, made.holes)
  wanted.clearance == 0
    or (walls.keep_clearance(all_rings, 2 * wanted.clearance)
      and keep_off_walls(made.spots, all_rings, wanted.clearance)
      and keep_apart(made.spots, wanted.clearance))
}

// Each spot is at least half the clearance from every wall.
spec fn keep_off_walls(spots: [Point], all_rings: [List<Point>], clearance: Int) -> Bool {
  every spot in spots {
    every ring in all_rings {
      every i in 0..walls.corners_in(ring).size {
        is_away_from(spot, walls.wall_at(ring, i), clearance)
      }
    }
  }
}

// Any two are the whole clearance apart. That none is listed twice is a claim of the Polygon.
spec fn keep_apart(spots: [Point], clearance: Int) -> Bool {
  every one in spots {
    every other in spots { one == other or are_spaced(one, other, 2 * clearance) }
  }
}

pub spec fn fits(shape: Shape, outline: Outline, bounds: Bounds) -> Bool {
  opaque
  outline.points.size == shape.vertices
    and is_in_box(outline.points, bounds)
    and has_features(shape, outline.points)
    and has_kind(shape.kind, outline)
}

pub spec fn is_in_box(ring: [Point], bounds: Bounds) -> Bool {
  every point in ring {
    bounds.min_x <= point.x <= bounds.max_x and bounds.min_y <= point.y <= bounds.max_y
  }
}

spec fn has_features(shape: Shape, ring: [Point]) -> Bool {
  indexes = range_list(0, ring.size)
  indexes.count(i => lies_between(corner_at(ring, i))) == shape.collinear
    and indexes.count(i => is_nearly_collinear(corner_at(ring, i))) >= shape.nearly_collinear
    and indexes.count(i => is_needle_tip(corner_at(ring, i))) >= shape.needles
}

spec fn has_kind(kind: Kind, outline: Outline) -> Bool {
  ring = outline.points
  match kind {
    :convex => every i in 0..ring.size {
      if shoelace(ring) > 0 { turn_at(ring, i) >= 0 } else { turn_at(ring, i) <= 0 }
    }
    :star => outline.center is some(center) and sight.sees_all(center, ring)
    :right_angled => every i, point in ring {
      point.x == ring[(i + 1) % ring.size].x or point.y == ring[(i + 1) % ring.size].y
    }
    :general => true
  }
}
