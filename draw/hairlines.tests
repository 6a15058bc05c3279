test "the closest point on the left makes the least triangle, and is alongside the step" (
  edge: Segment,
) {
  if edge.from == edge.to { return }
  step = vectors.between(edge.from, edge.to).direction()
  left = closest_on_left(step)
  expect step.cross(left) == 1
  expect 0 <= step.dot(left) < step.dot(step)
}
