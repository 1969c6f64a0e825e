// Defines prediction.

import ../prediction { Predictor, predictor_count }
import ../rows { block_frames, history }

// One channel's values in a block, and the `history` before them.
pub spec data Window { before: List<Int>, values: List<Int> }

pub spec fn Window.is_within(self, limit: Int) -> Bool {
  @before.size == history
    and @values.size <= block_frames
    and are_within(@before, limit)
    and are_within(@values, limit)
}

pub spec fn are_within(values: [Int], limit: Int) -> Bool {
  every at in 0..values.size { -limit <= values[at] <= limit }
}

// The frames before the block have negative numbers.
pub spec fn Window.value(self, frame: Int) -> Int {
  if frame < 0 { item(@before, history + frame) } else { item(@values, frame) }
}

pub spec fn item(values: [Int], at: Int) -> Int {
  if 0 <= at < values.size { values[at] } else { 0 }
}

pub spec fn average(sum: Int, predictor: Predictor) -> Int { sum >> Int(predictor.shift) }

// The sum whose average is exactly this value.
pub spec fn times_window(value: Int, predictor: Predictor) -> Int {
  match predictor.shift {
    0 => value
    1 => 2 * value
    2 => 4 * value
    3 => 8 * value
    else => 16 * value
  }
}

pub spec fn first_sum(before: [Int], predictor: Predictor) -> Int {
  size = 1 << Int(predictor.shift)
  steps = item(before, history - 1) - item(before, history - 1 - size)
  size / 2 + if predictor.follows_steps { steps } else { total_of_last(before, size) }
}

pub spec fn total_of_last(before: [Int], count: Int) -> Int {
  if count <= 0 {
    0
  } else {
    total_of_last(before, count - 1) + item(before, history - count)
  }
}

// A predictor's sum after some frames.
pub spec fn Window.sum(self, predictor: Predictor, frames: Int) -> Int {
  if frames <= 0 { return first_sum(@before, predictor) }
  sum = @sum(predictor, frames - 1)
  sum + @target(predictor, frames - 1) - average(sum, predictor)
}

pub spec fn Window.target(self, predictor: Predictor, frame: Int) -> Int {
  @value(frame) - if predictor.follows_steps { @value(frame - 1) } else { 0 }
}

pub spec fn Window.residual(self, predictor: Predictor, frame: Int) -> Int {
  @target(predictor, frame) - average(@sum(predictor, frame), predictor)
}

pub spec fn Window.residuals(self, predictor: Predictor) -> [Int] {
  opaque

  claim result.size == @values.size
  claim every frame in 0..result.size { result[frame] == @residual(predictor, frame) }

  range_list(0, @values.size).map(frame => @residual(predictor, frame))
}

pub spec fn Window.error(self, predictor: Predictor, frames: Int) -> Int {
  claim result >= 0

  if frames <= 0 {
    0
  } else {
    @error(predictor, frames - 1) + @residual(predictor, frames - 1).abs()
  }
}

// The predictor with the least error. The earliest wins a tie.
pub spec fn Window.best(self) -> Predictor { Predictor.all[@best_of(predictor_count)] }

pub spec fn Window.best_of(self, count: Int) -> Int {
  require 1 <= count <= predictor_count

  claim 0 <= result < count

  if count == 1 { return 0 }
  best = @best_of(count - 1)
  if @total_error(count - 1) < @total_error(best) { count - 1 } else { best }
}

pub spec fn Window.total_error(self, index: Int) -> Int {
  require 0 <= index < predictor_count

  @error(Predictor.all[index], @values.size)
}

// A step between two values can be twice as large as either, and so can the average of the steps.
pub proof fn average_is_limited(window: Window, limit: Int, predictor: Predictor, frames: Int) {
  require window.is_within(limit), limit >= 1

  claim -2 * limit <= average(window.sum(predictor, frames), predictor) <= 2 * limit
  decreases frames

  if frames > 0 { average_is_limited(window, limit, predictor, frames - 1) }
  total_is_limited(window.before, limit, 1 << Int(predictor.shift))
}

pub proof fn total_is_limited(before: [Int], limit: Int, count: Int) {
  require are_within(before, limit), limit >= 0, count >= 0

  claim -count * limit <= total_of_last(before, count) <= count * limit
  decreases count

  if count > 0 { total_is_limited(before, limit, count - 1) }
}

// What a decoder has of a window.
pub spec data Predicted { before: List<Int>, predictor: Predictor, residuals: List<Int> }

pub spec fn Predicted.sum(self, frames: Int) -> Int {
  first_sum(@before, @predictor) + total(@residuals, frames)
}

pub spec fn total(values: [Int], count: Int) -> Int {
  if count <= 0 { 0 } else { total(values, count - 1) + item(values, count - 1) }
}

pub spec fn Predicted.value(self, frame: Int) -> Int {
  decreases frame + 1

  if frame < 0 { return item(@before, history + frame) }
  base = if @predictor.follows_steps { @value(frame - 1) } else { 0 }
  base + average(@sum(frame), @predictor) + item(@residuals, frame)
}

pub spec fn Predicted.values(self) -> [Int] {
  opaque

  claim result.size == @residuals.size
  claim every frame in 0..result.size { result[frame] == @value(frame) }

  range_list(0, @residuals.size).map(frame => @value(frame))
}

pub spec fn Window.predicted(self, predictor: Predictor) -> Predicted {
  Predicted { before: @before, predictor, residuals: @residuals(predictor) }
}

pub proof fn prediction_is_reversible(window: Window, predictor: Predictor) {
  claim window.predicted(predictor).values() == window.values

  prove every frame in 0..window.values.size {
    window.predicted(predictor).values()[frame] == window.values[frame]
  } by {
    frames_are_restored(window, predictor, frame + 1)
  }
}

proof fn frames_are_restored(window: Window, predictor: Predictor, frames: Int) {
  require 0 <= frames <= window.values.size

  spec row = window.predicted(predictor)

  claim row.sum(frames) == window.sum(predictor, frames)
    and row.value(frames - 1) == window.value(frames - 1)

  decreases frames

  if frames > 0 { frames_are_restored(window, predictor, frames - 1) }
}
