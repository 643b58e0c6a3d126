fn rounded(point: Point) -> (F64, F64) { (point.x.round(), point.y.round()) }

test "the arc rises on the left, peaks at half the exam, and sets on the right" {
  expect rounded(point_at(0.0, 8)) == (-150.0, 0.0)
  expect rounded(point_at(4.0, 8)) == (0.0, -150.0)
  expect rounded(point_at(8.0, 8)) == (150.0, 0.0)
}
