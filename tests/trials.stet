// How the scripts in test/ try a request. The package checks each polygon that it returns, so they
// only have to see that none is given up on, or goes over its limits.
import polygons { Request }
import tasks

// Draws the polygon within any limits on its CPU time and memory, and prints how long it took.
pub fn run(request: Request, seed: Int, time: Duration = forever, megabytes: Int? = none) {
  var limits = tasks.Limits { cpu: :total(time) }
  if megabytes is some(most) { limits.memory = most * 1_000_000 }

  start = Clock.monotonic()
  twice_area = tasks.isolated(limits, f: () => polygons.generate(request, seed).twice_area)
  took = Clock.monotonic() - start
  Console.print("{describe(request)}: twice the area is {twice_area}, in {took}")
}

fn describe(request: Request) -> Text {
  Request { outline, bounds, holes, clearance, spots, .. } = request
  var text = "{outline.kind.name} of {outline.vertices} in {bounds.width()} by {bounds.height()}"
  if holes.first() is some(hole) {
    text.add(", {holes.size.with_noun("hole", "holes")} ({hole.kind.name} of {hole.vertices})")
  }

  if clearance > 0 { text.add(", clearance {clearance}") }
  if spots > 0 { text.add(", {spots} spots") }
  text
}
