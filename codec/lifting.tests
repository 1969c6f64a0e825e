test "45 degrees moves what two joints share into the first" {
  expect rotate(1000, 1000, max_angle) == (1414, 0)
  expect rotate(1000, -1000, -max_angle) == (1414, 0)
  expect rotate(7, -9, 0) == (7, -9)
}

test "lifting is close to a true rotation" (first: i16, second: i16, angle: Angle) {
  radians = 2.0 * (F64(angle) / 256.0).atan()
  (x, y) = (F64(first), F64(second))
  (new_first, new_second) = rotate(first, second, angle)

  // The sine is off by up to 1/512, and each step rounds.
  tolerance = (x.abs() + y.abs()) / 512.0 + 1.5
  expect (F64(new_first) - (x * radians.cos() + y * radians.sin())).abs() <= tolerance
  expect (F64(new_second) - (y * radians.cos() - x * radians.sin())).abs() <= tolerance
}

test "rows are rotated a pair at a time, and come back" (first: Row, second: Row, angle: Angle) {
  var a = copy first, b = copy second
  rotate_rows(edit a, edit b, angle)
  for i in 0..block_frames { expect (a[i], b[i]) == rotate(first[i], second[i], angle) }
  unrotate_rows(edit a, edit b, angle)
  expect a == first and b == second
}
