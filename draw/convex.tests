import ../tests/plain

fn is_strictly_convex(ring: [Point]) -> Bool {
  for i, a in ring {
    b = ring[(i + 1) % ring.size]
    if ring.count(point => plain.cross(a, b, point) > 0) != ring.size - 2 { return false }
  }

  true
}

fn first_found(corners: Size, bounds: Bounds) -> List<Point>? {
  var rng = random.new(1)
  for _ in 0..100 {
    if draw(corners, bounds, edit rng) is some(ring) { return ring }
  }

  none
}

test "whatever is drawn is convex, in the box, and has the right count" (
  bounds: Bounds,
  extra: u8,
  seed: Int,
) {
  if bounds.width() == 0 or bounds.height() == 0 { return }
  corners = 3 + Int(extra) / 8
  var rng = random.new(seed)
  ring = draw(corners, bounds, edit rng) else return
  expect ring.size == corners and is_strictly_convex(ring)
  expect ring.all(point => bounds.contains(point))
}

// No smaller square holds a convex polygon with these counts.
test "a convex ring fills a crowded box" {
  (corners, side) = each((4, 1), (6, 2), (8, 3), (12, 6), (16, 9), (24, 17), (32, 27))
  ring = first_found(corners, Bounds.sized(side, side)) else panic("none was found")
  expect ring.size == corners and is_strictly_convex(ring)
}

test "a convex ring fills a thin box" {
  expect first_found(8, Bounds.sized(1000, 3)) is not none
  expect first_found(8, Bounds.sized(3, 1000)) is not none
}

test "a count of convex corners that can't fit is given up on" {
  expect first_found(7, Bounds.sized(2, 2)) is none
}
