// Predicts each value of a row from the ones before it, and keeps only the differences, which are
// called residuals.
//
// Every predictor follows a running average. One that averages the values suits a channel that
// holds little but noise. One that averages the steps between values suits a moving one.

import ./exact/windows {
  Predicted, Window, are_within, average_is_limited, first_sum, total_is_limited,
}
import ./rows { FrameCount, Row, block_frames, history, is_bounded, max_magnitude, numbers }

// The average has a window of 2^shift frames. A recording names a predictor by its position here.
pub table Predictor | follows_steps: Bool | shift: Shift {
  level_1           | false               | 0
  level_2           | false               | 1
  level_4           | false               | 2
  level_16          | false               | 4
  trend_1           | true                | 0
  trend_2           | true                | 1
  trend_4           | true                | 2
  trend_8           | true                | 3
}

pub type Shift = i32 where 0 <= it <= 4

pub const predictor_count = 8

// The table's columns, laid out to be loaded as vectors.
data Lanes { follows_steps: [Bool; predictor_count], shifts: [Shift; predictor_count] }

const by_lane = lay_out_lanes()

fn lay_out_lanes() -> Lanes {
  var columns = Lanes { follows_steps: [false; predictor_count], shifts: [0; predictor_count] }
  for lane, predictor in Predictor.all {
    columns.follows_steps[lane] = predictor.follows_steps
    columns.shifts[lane] = predictor.shift
  }

  columns
}

// Finds the predictor with the smallest total error on a row's first `count` values, and writes its
// residuals, followed by zeros. `before` is the same channel's row in the block before.
pub simd fn predict(before: Row, row: Row, count: FrameCount, edit residuals: Row) -> Predictor {
  spec window = window_of(before, row, count)

  proved require window.is_within(max_magnitude)

  // The operators wrap for speed, but the answers are those that unlimited integers give.
  claim result == window.best()
  claim numbers(residuals[..count]) == window.residuals(result)
  claim every frame in count..block_frames { residuals[frame] == 0 }

  // The predictors run side by side, one in each lane.
  var sums = [i32(0); predictor_count], errors = [u32(0); predictor_count]
  for lane in 0..predictor_count { sums[lane] = starting_sum(before, Predictor.all[lane]) }

  var trials = [[i32(0); predictor_count]; block_frames], previous = before[block_frames - 1]
  for frame in 0..count {
    invariant previous == window.value(frame - 1)
    invariant every lane in 0..predictor_count {
      has_reached(window, lane, frame, sums[lane], errors[lane])
    }

    invariant every at in 0..block_frames {
      every lane in 0..predictor_count {
        trials[at][lane] == if at < frame { window.residual(Predictor.all[lane], at) } else { 0 }
      }
    }

    value = row[frame]
    var misses = [i32(0); predictor_count]
    for lane in 0..predictor_count {
      invariant every done in 0..lane {
        has_reached(window, done, frame + 1, sums[done], errors[done])
          and misses[done] == window.residual(Predictor.all[done], frame)
      }

      proof step_fits(window, Predictor.all[lane], frame)
      target = if by_lane.follows_steps[lane] { value -% previous } else { value }
      misses[lane] = target -% (sums[lane] >> by_lane.shifts[lane])
      sums[lane] +%= misses[lane]
      errors[lane] +%= misses[lane].abs()
    }

    trials[frame] = misses
    previous = value
  }

  var best = 0
  for lane in 1..predictor_count {
    invariant best == window.best_of(lane)

    if errors[lane] < errors[best] { best = lane }
  }

  for frame in 0..block_frames { residuals[frame] = trials[frame][best] }
  Predictor.all[best]
}

// Undoes `predict`. On entry `row` is the row before, and it becomes the new one, followed by
// zeros. The sums wrap so that forged residuals can't cause a panic.
pub simd fn restore(edit row: Row, predictor: Predictor, residuals: Row, count: FrameCount) {
  spec exact = Predicted {
    before: history_of(old row),
    predictor,
    residuals: numbers(residuals[..count]),
  }

  spec is_in_bounds =
    are_within(exact.before, max_magnitude) and are_within(exact.values(), max_magnitude)

  claim if is_in_bounds { numbers(row[..count]) == exact.values() }

  shift = predictor.shift
  var sum = starting_sum(row, predictor)
  if predictor.follows_steps {
    var value = row[block_frames - 1]
    for frame in 0..count {
      invariant if is_in_bounds { sum == exact.sum(frame) and value == exact.value(frame - 1) }
      invariant if is_in_bounds {
        every done in 0..frame { row[done] == exact.value(done) }
      }

      proof if is_in_bounds { restoring_fits(exact, frame) }
      value +%= (sum >> shift) +% residuals[frame]
      sum +%= residuals[frame]
      row[frame] = value
    }
  } else {
    for frame in 0..count {
      invariant if is_in_bounds { sum == exact.sum(frame) }
      invariant if is_in_bounds {
        every done in 0..frame { row[done] == exact.value(done) }
      }

      proof if is_in_bounds { restoring_fits(exact, frame) }
      row[frame] = (sum >> shift) +% residuals[frame]
      sum +%= residuals[frame]
    }
  }

  row[count..].fill(0)
}

// An average is kept as a sum over its window, with half a window added to round it. It starts from
// the end of the row before, so that any predictor can follow any other.
inline fn starting_sum(before: Row, predictor: Predictor) -> i32 {
  spec values = history_of(before)

  claim if are_within(values, max_magnitude) { result == first_sum(values, predictor) }

  window = 1 << Int(predictor.shift)
  var sum = i32(window / 2)
  if predictor.follows_steps {
    return sum +% before[block_frames - 1] -% before[block_frames - 1 - window]
  }

  for added in 0..window {
    proof if are_within(values, max_magnitude) {
      total_is_limited(values, max_magnitude, added + 1)
    }

    sum +%= before[block_frames - 1 - added]
  }

  sum
}

pub spec fn history_of(row: Row) -> [Int] { numbers(row[block_frames - history..]) }

pub spec fn window_of(before: Row, row: Row, count: FrameCount) -> Window {
  Window { before: history_of(before), values: numbers(row[..count]) }
}

// Whether a lane has its predictor's exact sum and error after some frames.
spec fn has_reached(window: Window, lane: Int, frames: Int, sum: Int, error: Int) -> Bool {
  require 0 <= lane < predictor_count

  sum == window.sum(Predictor.all[lane], frames)
    and error == window.error(Predictor.all[lane], frames)
    and error <= frames * max_residual
}

pub const max_residual = 4 * max_magnitude

pub proof fn step_fits(window: Window, predictor: Predictor, frame: Int) {
  require window.is_within(max_magnitude), frame >= 0

  claim -max_residual <= window.residual(predictor, frame) <= max_residual
  claim -(1 << 29) <= window.sum(predictor, frame + 1) <= 1 << 29

  average_is_limited(window, max_magnitude, predictor, frame)
}

proof fn restoring_fits(row: Predicted, frame: Int) {
  require row.before.size == history, 0 <= frame < row.residuals.size <= block_frames
  require are_within(row.before, max_magnitude), are_within(row.values(), max_magnitude)

  spec window = Window { before: row.before, values: row.values() }

  claim row.sum(frame + 1) == window.sum(row.predictor, frame + 1)
  claim -(1 << 29) <= row.sum(frame + 1) <= 1 << 29 and is_bounded(row.value(frame))

  decreases frame

  if frame > 0 { restoring_fits(row, frame - 1) }
  step_fits(window, row.predictor, frame)
}
