// Prints an SVG gallery, with a row for each kind of polygon. A seed can be given as the argument.
import markup
import polygons { Bounds, Kind, Outline, Polygon, Request, Shape }

const side = 1000
const margin = 120
const tile = side + 2 * margin
const player_color = "#e63946"

fn main() -> u8 {
  seed = match Env.args() {
    [] => 1
    [word] => word.to_int() else return usage()
    else => return usage()
  }

  Console.print(gallery(seed).text())
  0
}

fn usage() -> u8 {
  Log.line("usage: gallery [SEED] > gallery.svg")
  2
}

fn requests(kind: Kind) -> List<Request> {
  bounds = Bounds.sized(side, side)
  awkward = Shape {
    kind,
    vertices: 20,
    collinear: 6,
    nearly_collinear: if kind == :right_angled { 0 } else { 2 },
    needles: if kind == :general { 2 } else { 0 },
  }

  [
    Request { outline: Shape { kind, vertices: 8 }, bounds },
    Request { outline: Shape { kind, vertices: 30 }, bounds },
    Request { outline: Shape { kind, vertices: 200 }, bounds },
    Request { outline: awkward, bounds },
    Request {
      outline: Shape { kind, vertices: 14 },
      bounds,
      holes: List.filled(3, Shape { kind, vertices: 8 }),
    },
    Request {
      outline: Shape { kind, vertices: 24 },
      bounds,
      holes: List.filled(25, Shape { kind, vertices: 6 }),
    },
    Request {
      outline: Shape { kind, vertices: if kind == :convex { 40 } else { 120 } },
      bounds,
      clearance: 30,
    },
    Request {
      outline: Shape { kind, vertices: 24 },
      bounds,
      holes: List.filled(4, Shape { kind, vertices: 4 }),
      clearance: 50,
      spots: 10,
    },
  ]
}

fn gallery(seed: Int) -> Html {
  var tiles = List<Html>(), width = 0
  for row, kind in Kind.all {
    for column, request in requests(kind) {
      polygon = polygons.generate(request, seed +% tiles.size)
      tiles.push(picture(polygon, request, column * tile + margin, row * tile + margin))
      width = max(width, (column + 1) * tile)
    }
  }

  height = Kind.all.size * tile
  """
    <svg xmlns="http://www.w3.org/2000/svg" viewBox="0 0 {width} {height}" width="{width / 5}" height="{height / 5}">
    <rect width="{width}" height="{height}" fill="#fbfaf6"/>
    {tiles}</svg>
    """
}

fn picture(polygon: Polygon, request: Request, x: Int, y: Int) -> Html {
  outlines: List<Outline> = [polygon.outline] + polygon.holes
  path = outlines
    .map(outline => "M{outline.points.map(point => "{point.x},{point.y}").join(" ")}Z")
    .join(" ")

  // The dots show the corners that are too slight to see.
  dots: List<Html> =
    polygon.outline.points.map(point => "<circle cx='{point.x}' cy='{point.y}' r='9'/>")

  // Each spot has a round player on it, as wide as the clearance.
  players: List<Html> = polygon.spots.map(spot => {
    "<circle cx='{spot.x}' cy='{spot.y}' r='{request.clearance / 2}' fill='{player_color}'/>"
  })

  gap = if request.clearance > 0 { ", gap {request.clearance}" } else { "" }
  area = "{(polygon.twice_area / 2)}{if polygon.twice_area % 2 == 1 { ".5" } else { "" }}"
  """
    <g transform="translate({x} {y})" fill="#1d3557">
    <path d="{path}" fill="{color(request.outline.kind)}" stroke="#1d3557" stroke-width="4"/>{dots}{players}
    <text y="{side + 85}" font-family="sans-serif" font-size="56">area {area}, {polygon.outline.inward_corners} inward{gap}</text>
    </g>

    """
}

table color(kind: Kind) -> Str {
  :convex       => "#a8dadc"
  :star         => "#f6d186"
  :right_angled => "#b7d7a8"
  :general      => "#f2b5a7"
}
