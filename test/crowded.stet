// Asks for the most corners that README.md says fit in 1,000 by 1,000, at each clearance.
import polygons { Kind, Shape }
import ../tests/samples { in_box }
import ../tests/trials

// The counts are in the order of the kinds.
const capacities = [
  (8, [220, 1_200, 6_000, 7_500]),
  (16, [150, 500, 1_700, 1_900]),
  (50, [50, 100, 220, 220]),
]

fn main() {
  for (clearance, counts) in capacities {
    for index, kind in Kind.all {
      outline = Shape { kind, vertices: counts[index] }
      trials.run(in_box(outline, 1_000, 1_000, clearance: clearance), seed: 0)
    }
  }
}
