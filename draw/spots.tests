import ../core/request { Kind, Shape }
import ../tests/plain
import ./holes
import ./shapes
import ../tests/samples { Between }

// Returns a small outline, with a hole if there's room for one.
fn draw_some(kind: Kind, bounds: Bounds, clearance: Int, edit rng: Rng) -> List<Drawing>? {
  outer = try shapes.draw(Shape { kind, vertices: 7, collinear: 1 }, bounds, clearance, edit rng)
  inner = holes.place([Shape { kind, vertices: 4 }], outer.points, clearance, edit rng) catch _ {
    []
  }

  [outer] + inner
}

fn free_points(all_rings: [List<Point>], bounds: Bounds, clearance: Int) -> List<Point> {
  List
    .filled_by(Int(bounds.point_count()), i => Point {
      x: i % (bounds.width() + 1),
      y: i / (bounds.width() + 1),
    })
    .filter(point => plain.can_stand(point, all_rings, clearance))
}

test "scattering only stops once no free point is left" (
  kind: Kind,
  size: (Between<2, 30>, Between<2, 30>),
  clearance: Between<0, 6>,
  seed: Int,
) {
  var rng = random.new(seed)
  bounds = Bounds.sized(size.0, size.1)
  all_rings = (draw_some(kind, bounds, clearance, edit rng) else return).map(ring => ring.points)
  all_walls = walls.of_rings(all_rings)
  var floor =
    Floor.new(Field.new(all_walls, all_walls.size, distance.half_of(clearance)), 1000, clearance)
  floor.scatter(1000, all_walls.size, edit rng)

  free = free_points(all_rings, bounds, clearance)
  expect may_hold(all_rings, floor.spots.size, clearance)
  for i, spot in floor.spots {
    expect free.has(spot)
    expect floor.spots[..i].all(other => plain.can_both_stand(spot, other, clearance))
  }

  for point in free {
    expect floor.spots.any(spot => not plain.can_both_stand(spot, point, clearance))
  }
}

test "with no clearance, every inner point can be a spot" (
  kind: Kind,
  size: (Between<2, 30>, Between<2, 30>),
  seed: Int,
) {
  var rng = random.new(seed)
  bounds = Bounds.sized(size.0, size.1)
  drawn = draw_some(kind, bounds, 0, edit rng) else return
  free = free_points(drawn.map(ring => ring.points), bounds, 0)
  found = place(free.size, drawn[0], drawn[1..], 0, edit rng) else panic("they fit")
  expect Set.of(found) == Set.of(free)
  expect place(free.size + 1, drawn[0], drawn[1..], 0, edit rng) is none

  // Choosing the first doesn't keep the rest from any of them.
  first = rng.choice(free) else return
  led = place(free.size, drawn[0], drawn[1..], 0, edit rng, first) else panic("they fit")
  expect led[0] == first and Set.of(led) == Set.of(free)
}
