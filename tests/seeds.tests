// The same request and seed give the same result.
import polygons { Bounds, Kind, Request, Shape, generate }
import ./outcomes { outcome }
import ./samples { convex, in_box, star, with_every_feature, with_every_hole }

test "a seed repeats its polygon, and other seeds give others" {
  request = in_box(Shape { kind: each(Kind.all), vertices: 10 }, 100, 100)
  expect generate(request, 7).outline.points == generate(request, 7).outline.points
  expect Set.of(List.filled_by(50, seed => generate(request, seed).outline.points)).size == 50
}

test "a seed repeats a polygon with holes and features, whatever is drawn in between" (
  kind: Kind,
  is_large: Bool,
  seed: Int,
) {
  request = with_every_hole(kind, if is_large { 300 } else { 20 })
  first = outcome(request, seed)
  expect first.starts_with("made")
  expect outcome(request, seed +% 1) != first
  expect outcome(request, seed) == first
}

test "a seed repeats a level with a clearance and spots" (kind: Kind, seed: Int) {
  shape = Shape { ..with_every_feature(kind, 20), needles: 0 }
  request = Request {
    ..with_every_hole(kind, 20),
    outline: shape,
    holes: [shape],
    clearance: 500,
    spots: 30,
  }

  first = outcome(request, seed)
  expect first.starts_with("made")
  expect outcome(request, seed +% 1) != first
  expect outcome(request, seed) == first
}

test "a seed repeats a result that took several attempts, and a failure" {
  request = each(in_box(convex(48), 49, 49), Request {
    outline: Shape { kind: :general, vertices: 8, collinear: 1 },
    holes: List.filled(3, star(4)),
    bounds: Bounds.sized(16, 16),
  })

  var retried = 0
  for seed in 0..40 {
    once = outcome(Request { ..request, attempts: 1 }, seed)
    in_full = outcome(request, seed)
    expect outcome(Request { ..request, attempts: 1 }, seed) == once
    expect outcome(request, seed) == in_full
    if once.starts_with("failed") and in_full.starts_with("made") { retried += 1 }
  }

  expect retried > 0
}

test "every bit of the seed counts" {
  request = with_every_hole(:convex, 20)
  seeds = List.filled_by(63, bit => 1 << bit) + [Int.min_value(), 0]
  expect Set.of(seeds.map(seed => outcome(request, seed))).size == 65
}
