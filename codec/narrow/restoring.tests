import random

import ../prediction
import ../rows { Row, block_frames }

type Width = Int where 0 <= it <= 13

test "each channel is restored as prediction.stet restores it" (spread: Width, seed: u32) {
  var rng = random.new(seed), group = ResidualGroup {}, before = [[i16(0); lanes]; run]
  var rows = List<Row>()
  for channel in 0..run {
    level = rng.between(-narrow_limit, narrow_limit)
    var row = [i32(0); block_frames], residuals = [i32(0); block_frames]
    for frame in 0..block_frames {
      row[frame] = i32((level + rng.below(1 << spread)).clamp(-narrow_limit, narrow_limit))
      residuals[frame] = i32(rng.between(-250, 250))
      before[channel][frame % lanes] = i16(row[frame])
      group.halves[frame / lanes][channel][frame % lanes] = i16(residuals[frame])
    }

    group.predictors[channel] = u8(rng.below(predictor_count))
    prediction.restore(edit row, Predictor.all[group.predictors[channel]], residuals, block_frames)
    rows.push(row)
  }

  var state = State(group, transposed(before))
  expect state.has_room()
  for half in 0..2 {
    values = transposed(state.restore(group, block_frames, half, proof_only([])))
    for channel, row in rows {
      for lane in 0..lanes {
        expect values[channel][lane] == i16.wrap(row[half * lanes + lane])
      }
    }
  }
}

test "a trend that follows a leap has no room" {
  var before = [[i16(0); lanes]; run]
  before[3][30] = -9000
  before[3][31] = 9000
  expect State(ResidualGroup { predictors: [u8(Int(Predictor.level_1)); run] }, transposed(before))
    .has_room()
  expect not State(
    ResidualGroup { predictors: [u8(Int(Predictor.trend_1)); run] },
    transposed(before),
  ).has_room()
}
