// Puts a result into words, so that tests can compare it or record it.
import polygons { Outline, Request, generate }

// Describes all that a caller can see of a result, or of a failure.
pub fn outcome(request: Request, seed: Int) -> Text {
  polygon = generate(request, seed) catch problem { return "failed: {problem}" }
  outlines: List<Outline> = [polygon.outline] + polygon.holes
  spots = polygon.spots.map(spot => " at {spot.x},{spot.y}").join("")
  "made: {polygon.twice_area} {outlines.map(describe).join("; ")}{spots}"
}

fn describe(outline: Outline) -> Text {
  points = outline.points.map(point => "{point.x},{point.y}").join(" ")
  center = if outline.center is some(point) { "{point.x},{point.y}" } else { "none" }
  "{points} {outline.twice_area} {outline.inward_corners} {center}"
}
