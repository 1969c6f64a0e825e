import ./rows { max_magnitude }

fn row_of(value_at: fn(Int) -> Int) -> Row {
  var row = [i32(0); block_frames]
  for frame in 0..block_frames { row[frame] = i32(value_at(frame)) }
  row
}

test "a joint that closes steadily is predicted exactly" {
  var residuals = [i32(9); block_frames]
  predictor = predict(row_of(t => 5 * t), row_of(t => 5 * (t + 64)), 40, edit residuals)
  expect predictor == :trend_1
  expect residuals.all(residual => residual == 0)
}

test "jitter is averaged away, however large it is" {
  size = each(100, max_magnitude)
  jitter = row_of(t => if t % 2 == 0 { size } else { -size })
  var residuals = [i32(0); block_frames]
  expect predict(jitter, jitter, 64, edit residuals) == :level_16
}

test "restoring undoes predicting" (before: Row, row: Row, count: FrameCount) {
  var residuals = [i32(0); block_frames], restored = copy before
  predictor = predict(before, row, count, edit residuals)
  restore(edit restored, predictor, residuals, count)
  expect restored[..count] == row[..count]
  expect restored[count..].all(value => value == 0)
}
