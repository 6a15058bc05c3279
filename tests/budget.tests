// A request that isn't met within its budget says so, and names the part where it got stuck.
import polygons { OutOfAttempts, Request, Shape, generate }
import ./judge { expect_met }
import ./outcomes { outcome }
import ./samples { convex, general, in_box, rectangle, right_angled, small_hole, star, whole_grid }

test "a request that uses up its budget says so, and a larger budget can meet it" {
  request = in_box(convex(48), 49, 49)
  var given_up = 0
  for seed in 0..40 {
    expect_met(request, seed)
    _ = generate(Request { ..request, attempts: 1 }, seed) catch OutOfAttempts(problem) {
      expect problem.attempts == 1
      given_up += 1
      continue
    }
  }

  expect 0 < given_up < 40
}

test "a larger budget doesn't change a polygon" {
  level = in_box(star(24), 640, 480, holes: List.filled(4, small_hole), clearance: 16, spots: 1)
  (attempts, successes) = each((1, 51), (3, 94), (100, 100), (Int.max_value(), 100))
  var made = 0
  for seed in 0..100 {
    found = outcome(Request { ..level, attempts }, seed)
    if found.starts_with("failed: gave up") { continue }
    expect found.starts_with("made") and found == outcome(level, seed)
    made += 1
  }

  expect made == successes
}

// No triangle in this box has four grid points in a square strictly inside it.
test "a hole that's never placed is named" {
  request = in_box(convex(3), 3, 3, holes: [rectangle])
  expect generate(request, 1) fails OutOfAttempts { part: :hole(0), attempts: 100 }
}

// Holes are placed largest first. A triangle's edges in this box have fewer than 300 grid points.
test "a hole is named by its place in the request, and not by when it was tried" {
  at = each(0..3)
  var holes = List.filled(2, convex(3))
  holes.insert(at, Shape { kind: :convex, vertices: 303, collinear: 300 })
  request = Request { ..in_box(convex(12), 99, 99, holes), attempts: 2 }
  _ = generate(request, 1) catch OutOfAttempts(problem) {
    expect problem == OutOfAttempts { part: :hole(at), attempts: 2 }
    return
  }

  panic("that hole can't be drawn")
}

test "spots that don't fit use up the budget" {
  request = each(
    in_box(rectangle, 16, 16, clearance: 16, spots: 2),
    in_box(rectangle, 15, 15, clearance: 15, spots: 1),
    in_box(rectangle, 4, 4, clearance: 2, spots: 9),
  )
  expect generate(request, each(0..100)) fails OutOfAttempts { part: :spots, attempts: 100 }
}

test "a level can't hold any number of players" {
  request = in_box(star(12), 640, 480, holes: [right_angled(6)], clearance: 16, spots: 5000)
  expect generate(request, 0) fails OutOfAttempts { part: :spots, attempts: 100 }
}

test "spots that are just within the limit, and can't fit, use up the budget and not the memory" {
  outline = general(3)
  request = Request { outline, bounds: whole_grid, clearance: 2_000, spots: (1 << 44) - 3 }
  expect generate(request, 1) fails OutOfAttempts { part: :spots, attempts: 100 }
}

test "running out of attempts explains itself" {
  expect "{OutOfAttempts { part: :outline, attempts: 1 }}"
    == "gave up on the outline after 1 attempt"
  expect "{OutOfAttempts { part: :spots, attempts: 2 }}"
    == "gave up on the set of spots after 2 attempts"
}
