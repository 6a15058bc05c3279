import polygons { Impossible, Kind, Request, Shape, generate }
import ./judge { expect_met }
import ./samples { in_box, whole_grid }

fn with_collinear(kind: Kind, corners: Int, collinear: Size) -> Shape {
  Shape { kind, vertices: corners + collinear, collinear }
}

type Pairs = Int where 2 <= it <= 10
type Collinear = Int where 0 <= it <= 60

test "a shape has exactly the collinear corners that were asked for" (
  kind: Kind,
  pairs: Pairs,
  collinear: Collinear,
  seed: Int,
) {
  outline = with_collinear(kind, 2 * pairs, collinear)
  expect_met(in_box(outline, 300, 200), seed)
  expect_met(Request { outline, bounds: whole_grid }, seed)
}

test "a hole can have collinear corners" (kind: Kind, collinear: Collinear, seed: Int) {
  request = in_box(with_collinear(:star, 8, 3), 1000, 1000)
  expect_met(Request { ..request, holes: [with_collinear(kind, 4, collinear)] }, seed)
}

test "collinear corners can take every point of the box's border" {
  expect_met(in_box(with_collinear(each(Kind.convex, Kind.right_angled), 4, 8), 3, 3), 1)
}

test "collinear corners can far outnumber the others" {
  expect_met(
    in_box(with_collinear(each(Kind.convex, Kind.star, Kind.general), 3, 300), 1000, 1000),
    1,
  )
  expect_met(in_box(with_collinear(:convex, 6, 100), 1000, 5), 1)
}

test "collinear corners don't count as corners that turn" {
  expect generate(in_box(with_collinear(:general, 2, 5), 9, 9), 1) fails Impossible {
    reason: :too_few_corners,
    ..,
  }

  expect generate(in_box(with_collinear(:right_angled, 5, 1), 9, 9), 1) fails Impossible {
    reason: :odd_corners,
    ..,
  }

  expect_met(in_box(with_collinear(:right_angled, 6, 1), 9, 9), 1)
}

type Some = Int where 0 <= it <= 3

// Leaves out the features that the kind can't have.
fn awkward(kind: Kind, corners: Int, features: (Some, Some, Some)) -> Shape {
  collinear = features.0
  nearly_collinear = if kind == :right_angled { 0 } else { features.1 }
  needles = if kind == :general { features.2 } else { 0 }
  Shape {
    kind,
    vertices: corners + collinear + nearly_collinear + needles,
    collinear,
    nearly_collinear,
    needles,
  }
}

test "all the features can be had together, in a shape and in its hole" (
  kind: Kind,
  hole_kind: Kind,
  features: (Some, Some, Some),
  seed: Int,
) {
  outline = awkward(kind, 12, features)
  holes: List<Shape> = [awkward(hole_kind, 12, features)]
  expect_met(in_box(outline, 2000, 2000, holes), seed)
  expect_met(Request { outline, holes, bounds: whole_grid }, seed)
}

test "half of the vertices can be nearly collinear" {
  kind = each(Kind.convex, Kind.star, Kind.general)
  expect_met(in_box(Shape { kind, vertices: 20, nearly_collinear: 10 }, 100_000, 100_000), 1)
}

test "more than half is refused, as is half with collinear corners too" {
  outline = each(
    Shape { kind: :general, vertices: 20, nearly_collinear: 6, needles: 5 },
    Shape { kind: :convex, vertices: 21, nearly_collinear: 10, collinear: 1 },
  )

  expect generate(in_box(outline, 999, 999), 1) fails Impossible { reason: :too_many_features, .. }
}

test "a feature that the kind can't have is refused" {
  outline = each(
    Shape { kind: :right_angled, vertices: 9, nearly_collinear: 1 },
    Shape { kind: :right_angled, vertices: 9, needles: 1 },
    Shape { kind: :convex, vertices: 9, needles: 1 },
    Shape { kind: :star, vertices: 9, needles: 1 },
  )

  expect generate(in_box(outline, 999, 999), 1) fails Impossible {
    reason: :wrong_kind_for_feature,
    ..,
  }
}

type Side = Int where 0 <= it <= 24
type Few = Int where 0 <= it <= 8

test "a cramped request with features is met in full, or fails" (
  kind: Kind,
  corners: Few,
  collinear: Few,
  width: Side,
  height: Side,
  seed: Int,
) {
  request = Request {
    ..in_box(with_collinear(kind, corners, collinear), width, height),
    attempts: 5,
  }

  polygon = generate(request, seed) catch _ { return }
  expect judge.fault(request, polygon) == none
}

test "so is one with every feature" (
  kind: Kind,
  corners: Few,
  features: (Some, Some, Some),
  width: Side,
  height: Side,
  seed: Int,
) {
  request = Request { ..in_box(awkward(kind, corners, features), width, height), attempts: 5 }
  polygon = generate(request, seed) catch _ { return }
  expect judge.fault(request, polygon) == none
}

type Level = Int where 5 <= it <= 100

test "two in five of the vertices can be needles" (vertices: Level, seed: Int) {
  outline = Shape { kind: :general, vertices, needles: vertices * 2 / 5 }
  expect_met(in_box(outline, 640, 480), seed)
}
