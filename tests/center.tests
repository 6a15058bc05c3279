// A star's first spot is its center. The judge checks that, with the count and room of the spots.
import polygons { Bounds, Impossible, Kind, OutOfAttempts, Point, Request, Shape, generate }
import ./judge { expect_met }
import ./plain
import ./samples { in_box, rectangle, star, whole_grid }

test "only a star has a center, whether it's the outline or a hole" {
  kind = each(Kind.all)
  holes = Kind.all.map(hole_kind => Shape { kind: hole_kind, vertices: 6 })
  for seed in 0..100 {
    polygon = generate(in_box(Shape { kind, vertices: 12 }, 640, 480, holes), seed)
    expect (polygon.outline.center is not none) == (kind == :star)
    expect polygon.holes.map(hole => hole.center is not none)
      == holes.map(hole => hole.kind == :star)
  }
}

test "a room starts at its center, and the other spots are scattered" {
  request = in_box(star(24), 640, 480, spots: 10)
  var others = List<Point>()
  for seed in 0..100 {
    polygon = generate(request, seed)
    expect judge.fault(request, polygon) == none
    expect polygon.spots.size == 10 and polygon.outline.center == polygon.spots[0]
    expect polygon.outline.points == generate(in_box(star(24), 640, 480), seed).outline.points
    others.extend(polygon.spots[1..])
  }

  for (left, bottom) in [(0, 0), (320, 0), (0, 240), (320, 240)] {
    expect others.count(at => left < at.x < left + 320 and bottom < at.y < bottom + 240) >= 100
  }
}

test "a player with a width starts at the center" {
  expect_met(in_box(star(24), 640, 480, clearance: 16, spots: 10), each(0..100))
}

test "the center is the only spot if one is asked for, and isn't a spot if none is" {
  seed = each(0..100)
  polygon = generate(in_box(star(12), 640, 480, spots: 1), seed)
  expect polygon.spots == [polygon.outline.center else panic("it's a star")]
  expect generate(in_box(star(12), 640, 480), seed).spots.is_empty()
}

test "the smallest star has room for its center alone" {
  seed = each(0..100)
  polygon = generate(in_box(star(4), 2, 2, spots: 1), seed)
  expect polygon.outline.center == Point { x: 1, y: 1 }
  expect polygon.spots == plain.points_of([(1, 1)])
  expect generate(in_box(star(4), 2, 2, spots: 2), seed) fails Impossible {
    part: :spots,
    reason: :box_too_small,
  }
}

test "a star with features starts at its center" {
  request = Request {
    outline: Shape { kind: :star, vertices: 30, collinear: 6, nearly_collinear: 3 },
    bounds: Bounds { min_x: -1000, min_y: -1000, max_x: 1000, max_y: 1000 },
    spots: 5,
  }

  expect_met(request, each(0..100))
}

test "a star across the whole grid starts at its center" {
  set_time_limit(120s)
  expect_met(Request { outline: star(1000), bounds: whole_grid, spots: 3 }, each(0..10))
}

// In turn, the center can be in a hole, on its edge, too near it, and too near the outline.
test "an attempt fails just when there's no room at the center, and a later one succeeds" {
  holes: List<Shape> = [rectangle]
  request = each(
    in_box(star(24), 640, 480, holes, spots: 1),
    in_box(star(8), 6, 6, holes, spots: 1),
    in_box(star(24), 640, 480, holes, clearance: 50, spots: 1),
    in_box(star(4), 640, 480, clearance: 80, spots: 1),
  )

  var blocked = 0
  for seed in 0..100 {
    expect_met(request, seed)

    once = Request { ..request, attempts: 1 }
    bare = generate(Request { ..once, spots: 0 }, seed) catch OutOfAttempts(_) { continue }
    rings = [bare.outline.points] + bare.holes.map(hole => hole.points)
    center = bare.outline.center else panic("it's a star")
    if plain.can_stand(center, rings, request.clearance) {
      polygon = generate(once, seed)
      expect polygon.outline == bare.outline and polygon.holes == bare.holes
    } else {
      expect generate(once, seed) fails OutOfAttempts { part: :spots, attempts: 1 }
      blocked += 1
    }
  }

  expect blocked > 0
}
