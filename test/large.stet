// Asks for very large polygons of every kind. The package checks each one that it returns, so this
// only has to see that none is given up on.
import polygons { Kind, Request, Shape }
import ../tests/samples { vast_square, with_features }

fn main() {
  for kind in Kind.all {
    draw("a million vertices", Shape { kind, vertices: 1_000_000 }, [])

    awkward = with_features(
      Shape { kind, vertices: 100_000 },
      collinear: 40_000,
      nearly_collinear: 5_000,
      needles: 5_000,
    )

    draw("many features", awkward, [])
    draw("many holes", Shape { kind, vertices: 1_000 }, List.filled(5_000, Shape {
      kind,
      vertices: 6,
    }))
  }
}

fn draw(title: Str, outline: Shape, holes: [Shape]) {
  request = Request { outline, holes, bounds: vast_square, attempts: 3 }

  start = Clock.monotonic()
  polygon = polygons.generate(request, 1)
  took = Clock.monotonic() - start
  Console.print(
    "{outline.kind.name}, {title}: {polygon.outline.inward_corners} inward corners, in {took}"
  )
}
