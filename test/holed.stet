// Asks for very large holes, and for very many, and limits the time and memory that they take.
import polygons { Bounds, Request, Shape }
import ../tests/samples { rectangle, right_angled, small_hole, star, vast, vast_square }
import ../tests/trials

// The times below are for an optimized build, and `stet test` builds scripts without optimizing.
const slowdown = 3

fn main() {
  for (width, height) in [(vast, 10_000), (10_000, vast), (10_000, 10_000), (vast, vast)] {
    cut(1, star(100_000), Bounds.sized(width, height), 5s, megabytes: 200)
  }

  cut(1, right_angled(100_000), Bounds.sized(vast, 10_000), 5s, megabytes: 200)
  cut(1, star(1_000_000), vast_square, 15s, megabytes: 1_000)

  for (length, across) in [(10_000_000, 1_000), (1_000_000, 100), (vast, 10_000)] {
    cut(10_000, small_hole, Bounds.sized(length, across), 10s, megabytes: 100)
    cut(10_000, small_hole, Bounds.sized(across, length), 10s, megabytes: 100)
  }

  cut(20_000, small_hole, Bounds.sized(10_000, vast), 40s, megabytes: 200)
  cut(1_000, small_hole, Bounds.sized(20_000, 20), 10s, megabytes: 100)
  cut(1_000, small_hole, Bounds.sized(20, 20_000), 10s, megabytes: 100)
}

// Cuts `count` holes in a rectangle.
fn cut(count: Size, hole: Shape, bounds: Bounds, time: Duration, megabytes: Int) {
  request = Request { outline: rectangle, holes: List.filled(count, hole), bounds }
  trials.run(request, seed: 0, time: time * slowdown, megabytes)
}
