// Asks for very large polygons of every kind.
import polygons { Kind, Request, Shape }
import ../tests/samples { in_box, vast, whole_grid, with_features }
import ../tests/trials

fn main() {
  for kind in Kind.all {
    large = Shape { kind, vertices: 100_000 }
    awkward = with_features(large, collinear: 40_000, nearly_collinear: 5_000, needles: 5_000)
    holes = List.filled(5_000, Shape { kind, vertices: 6 })
    for request in [
      in_box(Shape { kind, vertices: 1_000_000 }, vast, vast),
      in_box(awkward, vast, vast),
      in_box(Shape { kind, vertices: 1_000 }, vast, vast, holes),
    ] {
      trials.run(Request { ..request, attempts: 3 }, seed: 1)
    }

    level = Request { outline: large, bounds: whole_grid, clearance: 1_000, spots: 100 }
    trials.run(level, seed: 0, time: 10s)
    trials.run(
      Request { ..level, outline: Shape { kind, vertices: 24 }, spots: 1_000_000 },
      seed: 0,
    )
  }
}
