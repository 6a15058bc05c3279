// A box that holds a shape is never too small for it. These tests find such shapes by themselves.
import ./geometry { Point }
import ./request { Kind }
import ../tests/plain
import ../tests/samples { high, low }

// Tries the box both ways round, at opposite corners of the grid. Then tries the shape as a hole,
// in the tightest frame, whose every grid point is a vertex.
fn expect_allowed(shape: Shape, width: Int, height: Int) {
  for bounds in [
    Bounds { min_x: low, min_y: low, max_x: low + width, max_y: low + height },
    Bounds { min_x: high - height, min_y: high - width, max_x: high, max_y: high },
  ] {
    expect refuse_if_impossible(Request { outline: shape, bounds }) succeeds
  }

  border = 2 * (width + height + 4)
  expect refuse_if_impossible(Request {
    outline: Shape { kind: :right_angled, vertices: border, collinear: border - 4 },
    holes: [shape],
    bounds: Bounds { min_x: low, min_y: low, max_x: low + width + 2, max_y: low + height + 2 },
  }) succeeds
}

// Adds the shape of every simple ring on the grid that begins with this path.
fn find_shapes(grid: [Point], edit path: List<Point>, edit found: Set<Shape>) {
  if path.size >= 3 and plain.twice_area(path) > 0 and is_simple(path) {
    found.extend(shapes_of(path, grid))

    // None keeps a clearance that's more than the box's width or height.
    far_corner = grid[grid.size - 1]
    expect plain.has_narrow_gap([path], min(far_corner.x, far_corner.y) + 1)
  }

  last = path[path.size - 1]
  for point in grid {
    // Each ring is found once, from its first point in the grid's order.
    if (point.y, point.x) <= (path[0].y, path[0].x) or path.has(point) { continue }
    if path.size >= 2 and doubles_back(path[path.size - 2], last, point) { continue }
    if touches(path[..path.size - 1], last, point) { continue }
    path.push(point)
    find_shapes(grid, edit path, edit found)
    _ = path.pop()
  }
}

fn touches(path: [Point], a: Point, b: Point) -> Bool {
  for i in 1..path.size {
    if plain.segments_meet(path[i - 1], path[i], a, b) { return true }
  }

  false
}

fn doubles_back(before: Point, at: Point, after: Point) -> Bool {
  plain.lies_on(before, at, after) or plain.lies_on(after, before, at)
}

// Says whether a path that's clear of itself, and has an area, stays clear when its ends are
// joined.
fn is_simple(path: [Point]) -> Bool {
  not touches(path[1..path.size - 1], path[path.size - 1], path[0])
}

// Lists the shapes that a counterclockwise ring is an example of.
fn shapes_of(ring: [Point], grid: [Point]) -> List<Shape> {
  var collinear = 0, has_dent = false, has_slope = false
  for i, a in ring {
    b = ring[(i + 1) % ring.size]
    bend = plain.cross(a, b, ring[(i + 2) % ring.size])
    if bend == 0 { collinear += 1 }
    if bend < 0 { has_dent = true }
    if a.x != b.x and a.y != b.y { has_slope = true }
  }

  kinds = Kind.all.filter(kind => match kind {
    :convex => not has_dent
    :star => grid.any(center => not ring.has(center) and plain.sees_every_vertex(center, ring))
    :right_angled => not has_slope
    :general => true
  })

  kinds.map(kind => Shape { kind, vertices: ring.size, collinear })
}

test "no polygon in a small box is refused" {
  set_time_limit(120s)
  (width, height) = each((1, 1), (2, 1), (3, 1), (4, 1), (5, 1), (2, 2), (3, 2))
  grid = List.filled_by((width + 1) * (height + 1), i => Point {
    x: i % (width + 1),
    y: i / (width + 1),
  })

  var found = Set<Shape>()
  for start in grid {
    var path: List<Point> = [start]
    find_shapes(grid, edit path, edit found)
  }

  expect found.any(shape => shape.vertices == grid.size)
  expect found.any(shape => shape.kind == :star) == (height > 1)
  for shape in found { expect_allowed(shape, width, height) }
}

// Stands for a count where there's no way at all. It stays negative when counts are added to it.
const no_way = -1000

// At [x][y] is the most edges, all in different directions, that lead x steps right and y steps up.
// Each goes right, and none goes down, so in order they make a quarter of a convex ring.
fn longest_arcs(side: Int) -> List<List<Int>> {
  var arcs = List.filled(side + 1, List.filled(side + 1, no_way))
  arcs[0][0] = 0
  for run in 1..=side {
    for rise in 0..=side {
      if run.gcd(rise) != 1 { continue }
      for x in reverse run..side + 1 {
        for y in rise..=side {
          for steps in 1..=x / run {
            if steps * rise > y { break }
            arcs[x][y] = max(arcs[x][y], arcs[x - steps * run][y - steps * rise] + 1)
          }
        }
      }
    }
  }

  arcs
}

// Tries every place where a convex ring could first reach each of the box's four sides.
fn most_convex_corners(arcs: [List<Int>], width: Int, height: Int) -> Int {
  var most = 0
  for bottom in 0..=width {
    for top in 0..=width {
      var going_up = no_way, going_down = no_way
      for y in 0..=height {
        going_up = max(going_up, arcs[width - bottom][y] + arcs[height - y][width - top])
        going_down = max(going_down, arcs[top][height - y] + arcs[y][bottom])
      }

      most = max(most, going_up + going_down)
    }
  }

  most
}

test "the search for convex rings finds the known records" {
  arcs = longest_arcs(27)
  for (side, corners) in [(1, 4), (2, 6), (3, 8), (6, 12), (9, 16), (17, 24), (27, 32)] {
    expect most_convex_corners(arcs, side, side) == corners
  }
}

test "no convex polygon is refused in any box up to 40 by 40" {
  set_time_limit(120s)
  arcs = longest_arcs(40)
  for height in 1..=40 {
    for width in 1..=height {
      for vertices in 3..=most_convex_corners(arcs, width, height) {
        expect_allowed(Shape { kind: :convex, vertices }, width, height)
      }
    }
  }
}

// One edge in each direction that takes at most `reach` steps along the axes makes a convex ring
// with no room to spare. The last of these nearly spans the grid.
test "the roundest convex polygons are allowed, and one more corner is not" {
  set_time_limit(120s)
  reach = each(1, 2, 3, 10, 57, 400, 2700)
  var vertices = 0, side = 0
  for x in 1..=reach {
    for y in 0..=reach - x {
      if x.gcd(y) != 1 { continue }
      vertices += 4
      side += x + y
    }
  }

  expect_allowed(Shape { kind: :convex, vertices }, side, side)
  bounds = Bounds { min_x: low, min_y: low, max_x: low + side, max_y: low + side }
  expect refusal(Shape { kind: :convex, vertices: vertices + 1 }, bounds) == :box_too_small
}

// A strip has room for two convex corners in every row, at x = y * (height - y) and its mirror.
test "a convex polygon may have two corners in every row of a long box" {
  for height in 1..=200 {
    expect_allowed(
      Shape { kind: :convex, vertices: 2 * (height + 1) },
      height * height / 2 + 1,
      height,
    )
  }
}

test "the limit on vertices allows 2^44, with or without holes, and no more" {
  holes = List.filled(each(0, 2), Shape { kind: :general, vertices: 3 })
  outline = Shape { kind: :general, vertices: (1 << 44) - 3 * holes.size }
  var request = Request { outline, holes, bounds: Bounds.sized(high, high) }
  expect refuse_if_impossible(request) succeeds
  request.outline.vertices += 1
  expect refuse_if_impossible(request) fails Impossible { reason: :too_many_vertices, .. }
}
