// Predicts each value of a row from the ones before it, and keeps only the differences, which are
// called residuals.
//
// Every predictor follows a running average. One that averages the values suits a channel that
// holds little but noise. One that averages the steps between values suits a moving one.

import ./rows { FrameCount, Row, block_frames, is_bounded, max_magnitude }

// The average has a window of 2^shift frames. A recording names a predictor by its position here.
pub table Predictor | follows_steps: Bool | shift: Shift {
  level_1           | false               | 0
  level_2           | false               | 1
  level_4           | false               | 2
  level_16          | false               | 4
  trend_1           | true                | 0
  trend_2           | true                | 1
  trend_4           | true                | 2
  trend_8           | true                | 3
}

pub type Shift = i32 where 0 <= it <= 4

const predictor_count = 8

// The table's columns, laid out to be loaded as vectors.
data Lanes { follows_steps: [Bool; predictor_count], shifts: [Shift; predictor_count] }

const lanes = lay_out_lanes()

fn lay_out_lanes() -> Lanes {
  var columns = Lanes { follows_steps: [false; predictor_count], shifts: [0; predictor_count] }
  for lane, predictor in Predictor.all {
    columns.follows_steps[lane] = predictor.follows_steps
    columns.shifts[lane] = predictor.shift
  }

  columns
}

// Finds the predictor with the smallest total error on a row's first `count` values, and writes its
// residuals, followed by zeros. `before` is the same channel's row in the block before.
pub simd fn predict(before: Row, row: Row, count: FrameCount, edit residuals: Row) -> Predictor {
  spec is_in_bounds = is_row_bounded(before) and is_row_bounded(row)

  // The operators wrap for speed, but the residuals are those that unlimited integers give.
  claim if is_in_bounds {
    every frame in 0..count {
      residuals[frame] == exact_residual(before, row, result, frame)
    }
  }

  // The predictors run side by side, one in each lane.
  var sums = [i32(0); predictor_count], errors = [u32(0); predictor_count]
  for lane in 0..predictor_count { sums[lane] = starting_sum(before, Predictor.all[lane]) }

  var trials = [[i32(0); predictor_count]; block_frames], previous = before[block_frames - 1]
  for frame in 0..count {
    invariant previous == previous_value(before, row, frame)
    invariant if is_in_bounds {
      every lane in 0..predictor_count {
        sums[lane] == exact_sum(before, row, Predictor.all[lane], frame)
      }
    }

    invariant if is_in_bounds {
      every done in 0..frame {
        every lane in 0..predictor_count {
          trials[done][lane] == exact_residual(before, row, Predictor.all[lane], done)
        }
      }
    }

    value = row[frame]
    var misses = [i32(0); predictor_count]
    for lane in 0..predictor_count {
      invariant if is_in_bounds {
        every done in 0..lane {
          sums[done] == exact_sum(before, row, Predictor.all[done], frame + 1)
            and misses[done] == exact_residual(before, row, Predictor.all[done], frame)
        }
      }

      // The other lanes are still at the frame before.
      invariant if is_in_bounds {
        every left in lane..predictor_count {
          sums[left] == exact_sum(before, row, Predictor.all[left], frame)
        }
      }

      proof sum_is_bounded(before, row, Predictor.all[lane], frame)
      target = if lanes.follows_steps[lane] { value -% previous } else { value }
      misses[lane] = target -% (sums[lane] >> lanes.shifts[lane])
      sums[lane] +%= misses[lane]
      errors[lane] +%= misses[lane].abs()  // A miss is at most 2^25, so 64 of them fit.
    }

    trials[frame] = misses
    previous = value
  }

  var best = 0
  for lane in 1..predictor_count {
    if errors[lane] < errors[best] { best = lane }
  }

  for frame in 0..block_frames { residuals[frame] = trials[frame][best] }
  Predictor.all[best]
}

// Undoes `predict`. On entry `row` is the row before, and it becomes the new one, followed by
// zeros. The sums wrap so that forged residuals can't cause a panic.
pub simd fn restore(edit row: Row, predictor: Predictor, residuals: Row, count: FrameCount) {
  shift = predictor.shift
  var sum = starting_sum(row, predictor)
  if predictor.follows_steps {
    var value = row[block_frames - 1]
    for frame in 0..count {
      value +%= (sum >> shift) +% residuals[frame]
      sum +%= residuals[frame]
      row[frame] = value
    }
  } else {
    for frame in 0..count {
      row[frame] = (sum >> shift) +% residuals[frame]
      sum +%= residuals[frame]
    }
  }

  row[count..].fill(0)
}

// An average is kept as a sum over its window, with half a window added to round it. It starts from
// the end of the row before, so that any predictor can follow any other.
inline fn starting_sum(before: Row, predictor: Predictor) -> i32 {
  claim if is_row_bounded(before) { is_sum_bounded(result, predictor) }

  window = 1 << Int(predictor.shift)
  var sum = i32(window / 2)
  if predictor.follows_steps {
    return sum +% before[block_frames - 1] -% before[block_frames - 1 - window]
  }

  for added, value in before[block_frames - window..] {
    invariant if is_row_bounded(before) {
      -added * max_magnitude <= sum - window / 2 <= added * max_magnitude
    }

    sum +%= value
  }

  sum
}

pub spec fn is_row_bounded(row: Row) -> Bool {
  every frame in 0..block_frames { is_bounded(row[frame]) }
}

// A step between two values can be twice as large as either, and so can the average of the steps.
spec fn is_sum_bounded(sum: Int, predictor: Predictor) -> Bool {
  -2 * max_magnitude <= sum >> Int(predictor.shift) <= 2 * max_magnitude
}

pub spec fn exact_residual(before: Row, row: Row, predictor: Predictor, frame: Int) -> Int {
  exact_sum(before, row, predictor, frame + 1) - exact_sum(before, row, predictor, frame)
}

// A predictor's sum after some frames, worked out with unlimited integers.
spec fn exact_sum(before: Row, row: Row, predictor: Predictor, frames: Int) -> Int {
  if not (1 <= frames <= block_frames) { return starting_sum(before, predictor) }
  sum = exact_sum(before, row, predictor, frames - 1)
  base = if predictor.follows_steps { previous_value(before, row, frames - 1) } else { 0 }
  sum + (row[frames - 1] - base) - (sum >> Int(predictor.shift))
}

spec fn previous_value(before: Row, row: Row, frame: Int) -> Int {
  if 1 <= frame <= block_frames { row[frame - 1] } else { before[block_frames - 1] }
}

proof fn sum_is_bounded(before: Row, row: Row, predictor: Predictor, frames: Int) {
  spec sum = exact_sum(before, row, predictor, frames)

  claim if is_row_bounded(before) and is_row_bounded(row) {
    is_sum_bounded(sum, predictor) and -(1 << 29) <= sum <= 1 << 29
  }

  decreases frames

  if frames > 0 { sum_is_bounded(before, row, predictor, frames - 1) }
}
