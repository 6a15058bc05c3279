// Results match those that were recorded in another run, which catches what differs between runs,
// machines or versions. Only a change that's meant to draw other polygons may record them again.
import polygons { Kind, Point, Request, Shape, generate }
import ./outcomes { outcome }
import ./plain
import ./samples { in_box, rectangle, small_hole, star, with_every_feature, with_every_hole }

// Hashes the outcome of each request on each of `seeds` seeds in a row.
fn fingerprint(requests: [Request], seeds: Size, first_seed: Int = 0) -> Int {
  all_outcomes =
    requests.flat_map(request => List.filled_by(seeds, i => outcome(request, first_seed + i)))

  var hash = 0
  for byte in all_outcomes.join("\n").bytes { hash = (hash * 257 + Int(byte)) % 1_000_000_007 }
  hash
}

// A change to how holes are placed has to leave these alone.
test "outlines with no holes are as recorded, in a level's box and in long ones" {
  (kind, recorded) = each(
    (Kind.convex, 330661421),
    (Kind.star, 615911132),
    (Kind.right_angled, 105139785),
    (Kind.general, 924689466),
  )

  awkward = with_every_feature(kind, 60)
  var requests = List<Request>()
  for (width, height) in [(640, 480), (64_000, 480), (480, 64_000)] {
    requests.push(in_box(awkward, width, height, spots: 20))
    requests.push(in_box(Shape { ..awkward, needles: 0 }, width, height, clearance: 8, spots: 20))
  }

  expect fingerprint(requests, seeds: 10) == recorded
}

test "outlines with many needles are as recorded" {
  (vertices, needles, recorded) = each((24, 10, 239697411), (100, 40, 360906430))
  request = in_box(Shape { kind: :general, vertices, needles }, 640, 480)
  expect fingerprint([request], seeds: 100) == recorded
}

test "polygons with every feature and every kind of hole are as recorded" {
  (kind, recorded) = each(
    (Kind.convex, 351853822),
    (Kind.star, 174688422),
    (Kind.right_angled, 580936752),
    (Kind.general, 328997325),
  )

  expect fingerprint([with_every_hole(kind, 300)], seeds: 1, first_seed: 7) == recorded
}

test "levels with a star-shaped hole are as recorded" {
  (kind, clearance, spots, recorded) = each(
    (Kind.convex, 16, 10, 482229946),
    (Kind.right_angled, 16, 10, 533992537),
    (Kind.general, 16, 10, 334676478),
    (Kind.star, 16, 0, 55165536),
    (Kind.star, 0, 0, 56513975),
  )

  request = in_box(Shape { kind, vertices: 24 }, 640, 480, holes: [star(6)], clearance, spots)
  expect fingerprint([request], seeds: 100) == recorded
}

const recorded_star = plain.points_of([(2, 20), (19, 11), (40, 0), (23, 27), (16, 30), (0, 24)])

test "a star with spots is as recorded" {
  polygon = generate(in_box(star(6), 40, 30, clearance: 4, spots: 3), 1)
  expect polygon.outline.points == recorded_star and polygon.twice_area == 876
  expect polygon.outline.center == Point { x: 15, y: 17 }
  expect polygon.spots == plain.points_of([(15, 17), (25, 12), (16, 25)])
}

test "a star with spots and a hole is as recorded" {
  polygon = generate(in_box(star(6), 40, 30, holes: [small_hole], clearance: 2, spots: 3), 1)
  expect polygon.outline.points == recorded_star and polygon.twice_area == 841
  expect polygon.holes.map(hole => hole.points)
    == [plain.points_of([(19, 19), (22, 21), (23, 16), (17, 16)])]
  expect polygon.spots == plain.points_of([(15, 17), (28, 17), (3, 23)])
}

test "README.md's first example prints what it shows" {
  polygon = generate(in_box(star(6), 40, 30, holes: [rectangle]), 1)
  expect polygon.outline.points
    == plain.points_of([(39, 28), (22, 28), (15, 26), (16, 21), (5, 2), (36, 2)])
  expect polygon.holes[0].points == plain.points_of([(20, 16), (31, 16), (31, 6), (20, 6)])
  expect polygon.outline.inward_corners == 1 and polygon.twice_area == 1102
}
