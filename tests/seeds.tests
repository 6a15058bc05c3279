// The same request and seed give the same result.
import polygons { Bounds, Kind, Outline, Request, Shape, generate }
import ./samples { convex, in_box, star, with_features }

// Describes all that a caller can see of a result, or of a failure.
fn outcome(request: Request, seed: Int) -> Text {
  polygon = generate(request, seed) catch problem { return "failed: {problem}" }
  outlines: List<Outline> = [polygon.outline] + polygon.holes
  spots = polygon.spots.map(spot => " at {spot.x},{spot.y}").join("")
  "made: {polygon.twice_area} {outlines.map(describe).join("; ")}{spots}"
}

fn describe(outline: Outline) -> Text {
  points = outline.points.map(point => "{point.x},{point.y}").join(" ")
  center = if outline.center is some(point) { "{point.x},{point.y}" } else { "none" }
  "{points} {outline.twice_area} {outline.inward_corners} {center}"
}

fn with_every_feature(kind: Kind, vertices: Int) -> Shape {
  with_features(Shape { kind, vertices }, collinear: 4, nearly_collinear: 2, needles: 2)
}

fn with_every_hole(kind: Kind, vertices: Int) -> Request {
  Request {
    outline: with_every_feature(kind, vertices),
    holes: Kind.all.map(hole_kind => with_every_feature(hole_kind, 20)),
    bounds: Bounds { min_x: -70_000, min_y: 500, max_x: 30_000, max_y: 80_000 },
  }
}

test "a seed repeats its polygon, and other seeds give others" {
  request = in_box(Shape { kind: each(Kind.all), vertices: 10 }, 100, 100)
  expect generate(request, 7).outline.points == generate(request, 7).outline.points
  expect Set.of(List.filled_by(50, seed => generate(request, seed).outline.points)).size == 50
}

test "a seed repeats a polygon with holes and features, whatever is drawn in between" (
  kind: Kind,
  is_large: Bool,
  seed: Int,
) {
  request = with_every_hole(kind, if is_large { 300 } else { 20 })
  first = outcome(request, seed)
  expect first.starts_with("made")
  expect outcome(request, seed +% 1) != first
  expect outcome(request, seed) == first
}

test "a seed repeats a level with a clearance and spots" (kind: Kind, seed: Int) {
  shape = Shape { ..with_every_feature(kind, 20), needles: 0 }
  request = Request {
    ..with_every_hole(kind, 20),
    outline: shape,
    holes: [shape],
    clearance: 500,
    spots: 30,
  }

  first = outcome(request, seed)
  expect first.starts_with("made")
  expect outcome(request, seed +% 1) != first
  expect outcome(request, seed) == first
}

test "a seed repeats a result that took several attempts, and a failure" {
  request = each(in_box(convex(48), 49, 49), Request {
    outline: Shape { kind: :general, vertices: 8, collinear: 1 },
    holes: List.filled(3, star(4)),
    bounds: Bounds.sized(16, 16),
  })

  var retried = 0
  for seed in 0..40 {
    once = outcome(Request { ..request, attempts: 1 }, seed)
    in_full = outcome(request, seed)
    expect outcome(Request { ..request, attempts: 1 }, seed) == once
    expect outcome(request, seed) == in_full
    if once.starts_with("failed") and in_full.starts_with("made") { retried += 1 }
  }

  expect retried > 0
}

test "every bit of the seed counts" {
  request = with_every_hole(:convex, 20)
  seeds = List.filled_by(63, bit => 1 << bit) + [Int.min_value(), 0]
  expect Set.of(seeds.map(seed => outcome(request, seed))).size == 65
}

fn hash_of(text: Str) -> Int {
  var hash = 0
  for byte in text.bytes { hash = (hash * 257 + Int(byte)) % 1_000_000_007 }
  hash
}

fn fingerprint(kind: Kind) -> Int { hash_of(outcome(with_every_hole(kind, 300), 7)) }

// These were recorded in another run, so they catch what differs between runs or machines. A change
// that's meant to draw other polygons should record them again.
test fingerprint {
  :convex       => 351853822
  :star         => 174688422
  :right_angled => 580936752
  :general      => 328997325
}

// Covers the first 100 seeds of a level with a star-shaped hole.
fn level_fingerprint(kind: Kind, clearance: Int, spots: Int) -> Int {
  request = Request {
    outline: Shape { kind, vertices: 24 },
    holes: [star(6)],
    bounds: Bounds.sized(640, 480),
    clearance,
    spots,
  }

  hash_of(List.filled_by(100, seed => outcome(request, seed)).join("\n"))
}

// These were recorded in the same way.
test level_fingerprint {
  :convex, 16, 10       => 482229946
  :right_angled, 16, 10 => 533992537
  :general, 16, 10      => 334676478
  :star, 16, 0          => 55165536
  :star, 0, 0           => 56513975
}

// Covers the first 10 seeds of an outline with no holes, in a level's box and in long ones.
fn unholed_fingerprint(kind: Kind) -> Int {
  awkward = with_every_feature(kind, 60)
  var outcomes = List<Text>()
  for bounds in [Bounds.sized(640, 480), Bounds.sized(64_000, 480), Bounds.sized(480, 64_000)] {
    for (outline, clearance) in [(awkward, 0), (Shape { ..awkward, needles: 0 }, 8)] {
      request = Request { outline, bounds, clearance, spots: 20 }
      for seed in 0..10 { outcomes.push(outcome(request, seed)) }
    }
  }

  hash_of(outcomes.join("\n"))
}

// A change to how holes are placed has to leave these alone.
test unholed_fingerprint {
  :convex       => 330661421
  :star         => 615911132
  :right_angled => 105139785
  :general      => 924689466
}

// Covers the first 100 seeds, all of which have to succeed.
fn needles_fingerprint(vertices: Int, needles: Int) -> Int {
  outline = Shape { kind: :general, vertices, needles }
  request = Request { outline, bounds: Bounds.sized(640, 480) }
  outcomes = List.filled_by(100, seed => outcome(request, seed))
  if not outcomes.all(text => text.starts_with("made")) { panic("a seed ran out of attempts") }
  hash_of(outcomes.join("\n"))
}

test needles_fingerprint {
  24, 10  => 239697411
  100, 40 => 360906430
}
