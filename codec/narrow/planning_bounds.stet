// Proves that planning a tame row never overflows, a lane and a frame at a time. None of this runs.

part of planning

spec fn is_tame(row: Window) -> Bool {
  opaque
  row.is_within(narrow_limit)
    and row.values.size >= 1
    and travel_of(row, row.values.size) <= max_travel
}

// How far a row goes up and down, from eight frames before it to the end of its first few.
spec fn travel_of(row: Window, frames: Int) -> Int {
  claim result >= 0
  decreases frames + 8

  if frames <= -8 { return 0 }
  travel_of(row, frames - 1) + (row.value(frames - 1) - row.value(frames - 2)).abs()
}

// Whether a total is the travel between two frames, or is stuck at the top.
spec fn has_traveled(row: Window, from: Int, to: Int, total: Int) -> Bool {
  distance = travel_of(row, min(to, row.values.size)) - travel_of(row, from)
  if row.values.size > 0 { total == min(65_535, distance) }
}

proof fn travel_limits_distance(row: Window, from: Int, to: Int) {
  require -8 <= from <= to

  claim (row.value(to - 1) - row.value(from - 1)).abs() <= travel_of(row, to) - travel_of(row, from)
  decreases to - from

  if from < to { travel_limits_distance(row, from, to - 1) }
}

proof fn stays_near(row: Window, frames: Int) {
  require is_tame(row), -8 <= frames <= row.values.size

  claim travel_of(row, frames) <= max_travel
  claim (row.value(frames - 1) - row.value(-1)).abs()
    <= travel_of(row, max(frames, 0))
    <= max_travel

  travel_limits_distance(row, min(frames, 0), max(frames, 0))
}

// What a predictor's values are measured from.
spec fn origin(row: Window, predictor: Predictor) -> Int {
  if predictor.follows_steps { return 0 }
  if predictor == :level_16 { row.sum(predictor, 0) >> 4 } else { row.value(-1) }
}

spec fn narrow_sum(row: Window, predictor: Predictor, frames: Int) -> Int {
  row.sum(predictor, frames) - times_window(origin(row, predictor), predictor)
}

spec fn Start.is_start_of(self, row: Window, lane: Int) -> Bool {
  require 0 <= lane < lanes

  if is_tame(row) {
    @mask[lane] == -1
      and @last[lane] == row.value(-1)
      and @average[lane] == origin(row, :level_16)
      and every index in 0..predictor_count {
        @sums[index][lane] == narrow_sum(row, Predictor.all[index], 0)
      }
  }
}

proof fn start_fits(row: Window) {
  require is_tame(row)

  claim row.is_within(narrow_limit) and travel_of(row, 0) <= max_travel
  claim every at in history - 9..history {
    (row.before[at] - row.before[history - 1]).abs() <= travel_of(row, 0)
  }

  prove every at in history - 9..history {
    (row.before[at] - row.before[history - 1]).abs() <= travel_of(row, 0)
  } by {
    stays_near(row, at - history + 1)
  }
}

spec fn lane_total(vectors: [Vector], lane: Int, count: Int) -> Int {
  require 0 <= lane < lanes, count <= vectors.size

  if count <= 0 {
    0
  } else {
    lane_total(vectors, lane, count - 1) + vectors[count - 1][lane]
  }
}

proof fn totals_agree(before: [Vector], lane: Int, row: Window, count: Int) {
  require 0 <= lane < lanes,
    0 <= count <= history,
    before.size == history,
    row.before.size == history
  require every frame in 0..history { before[frame][lane] == row.before[frame] }

  claim lane_total(before, lane, count)
    == total_of_last(row.before, history) - total_of_last(row.before, history - count)
  decreases count

  if count > 0 { totals_agree(before, lane, row, count - 1) }
}

// An average of values stays among them. That of 16 also has seven from before the travel began.
proof fn level_stays_near(row: Window, predictor: Predictor, frames: Int) {
  require is_tame(row), not predictor.follows_steps, 0 <= frames <= row.values.size

  spec limit = if predictor == :level_16 { 3 * max_travel } else { max_travel }

  claim (windows.average(row.sum(predictor, frames), predictor) - row.value(-1)).abs() <= limit

  decreases frames

  if frames == 0 {
    total_stays_near(row, 1 << Int(predictor.shift))
  } else {
    level_stays_near(row, predictor, frames - 1)
    stays_near(row, frames)
  }
}

proof fn total_stays_near(row: Window, count: Int) {
  require is_tame(row), 1 <= count <= history

  claim (total_of_last(row.before, count) - count * row.value(-1)).abs()
    <= (count - 1) * max_travel + max(0, count - 9) * 2 * narrow_limit
  decreases count

  start_fits(row)
  if count > 1 { total_stays_near(row, count - 1) }
}

// Each error is paid for by a step that the row has taken, and what isn't yet paid is in its sum.
proof fn travel_limits_error(row: Window, predictor: Predictor, frames: Int) {
  require is_tame(row), predictor != :level_16, 0 <= frames <= row.values.size

  spec level = if predictor.follows_steps {
    0
  } else {
    times_window(row.value(frames - 1), predictor)
  }

  claim row.error(predictor, frames) + (row.sum(predictor, frames) - level).abs()
    <= 4 * travel_of(row, frames) + 4

  decreases frames

  if frames == 0 { start_fits(row) } else { travel_limits_error(row, predictor, frames - 1) }
}

proof fn step_errors_are_travel(row: Window, frames: Int) {
  require frames >= 0

  claim row.error(:level_1, frames) == travel_of(row, frames) - travel_of(row, 0)
  claim row.sum(:level_1, frames) == row.value(frames - 1)
  decreases frames

  if frames > 0 { step_errors_are_travel(row, frames - 1) }
}

spec fn has_value(row: Window, frame: Int, value: Int) -> Bool {
  if is_tame(row) and frame < row.values.size { value == row.value(frame) }
}

// Whether these are a predictor's exact sum and error after some frames.
spec fn has_reached(row: Window, index: Int, frames: Int, sum: Int, error: Int) -> Bool {
  opaque

  require 0 <= index < predictor_count

  if is_tame(row) {
    error == row.error(Predictor.all[index], min(frames, row.values.size))
      and if frames <= row.values.size { sum == narrow_sum(row, Predictor.all[index], frames) }
  }
}

// The same for `level_16`.
spec fn has_average(row: Window, frames: Int, average: Int, remainder: Int, error: Int) -> Bool {
  opaque
  if is_tame(row) {
    error == min(65_535, row.error(:level_16, min(frames, row.values.size)))
      and if frames <= row.values.size {
        0 <= remainder < 16 and 16 * average + remainder == row.sum(:level_16, frames)
      }
  }
}

// Only the error of `level_16` can be too large, and then it's stuck at the top.
spec fn is_total_error(row: Window, index: Int, error: Int) -> Bool {
  require 0 <= index < predictor_count

  exact_error = row.total_error(index)
  if is_tame(row) {
    error == if index == level_16 { min(65_535, exact_error) } else { exact_error }
  }
}

// The frame that the predictors are about to try, in all the rows of a window.
spec data Step { window: List<Vector>, counts: Vector, frame: Int }
  where window.size == window_size and frame >= 0

spec fn Step.row(self, lane: Int) -> Window {
  require 0 <= lane < lanes

  row_in(@window, @counts, lane)
}

spec fn Step.has_left(self, left: Vector) -> Bool {
  every lane in 0..lanes { left[lane] == @row(lane).values.size - @frame }
}

spec fn Step.has_values(self, frame: Int, values: Vector) -> Bool {
  every lane in 0..lanes { has_value(@row(lane), frame, values[lane]) }
}

spec fn Step.has_averages(self, average: Vector, remainders: Vector, errors: Totals) -> Bool {
  every lane in 0..lanes {
    has_average(@row(lane), @frame, average[lane], remainders[lane], errors[lane])
  }
}

// Whether the first few predictors have tried this frame, and the others are about to.
spec fn Step.has_trials(
  self,
  tried: Int,
  sums: [Vector; predictor_count],
  errors: [Totals; predictor_count],
) -> Bool {
  every index in level_2..predictor_count {
    every lane in 0..lanes {
      frames = if index < tried { @frame + 1 } else { @frame }
      index == level_16
        or has_reached(@row(lane), index, frames, sums[index][lane], errors[index][lane])
    }
  }
}

spec fn fits_i16(number: Int) -> Bool { -32_768 <= number <= 32_767 }

proof fn trial_fits(row: Window, predictor: Predictor, frame: Int) {
  require is_tame(row), predictor != :level_16, 0 <= frame < row.values.size

  claim fits_i16(row.target(predictor, frame) - origin(row, predictor))
  claim fits_i16(row.residual(predictor, frame)) and fits_i16(row.error(predictor, frame + 1))
  claim fits_i16(narrow_sum(row, predictor, frame + 1))

  travel_limits_error(row, predictor, frame + 1)
  stays_near(row, frame + 1)
  if not predictor.follows_steps { level_stays_near(row, predictor, frame + 1) }
}

// `base` is the value before this one if the predictor follows steps, and else the one before the
// row.
proof fn trial_step(
  row: Window,
  index: Int,
  frame: Int,
  value: i16,
  base: i16,
  sum: i16,
  error: u16,
  left: i16,
) {
  require level_2 <= index < predictor_count,
    index != level_16,
    frame >= 0,
    left == row.values.size - frame

  spec predictor = Predictor.all[index]

  require has_value(row, frame, value),
    has_value(row, if predictor.follows_steps { frame - 1 } else { -1 }, base)
  require has_reached(row, index, frame, sum, error)

  spec miss = miss_of(value, base, sum >> Int(predictor.shift), left)

  claim has_reached(row, index, frame + 1, sum +% miss, error +% miss.abs())

  if is_tame(row) and left > 0 { trial_fits(row, predictor, frame) }
}

proof fn average_step(
  row: Window,
  frame: Int,
  value: i16,
  average: i16,
  remainder: i16,
  error: u16,
  left: i16,
) {
  require frame >= 0, left == row.values.size - frame, has_value(row, frame, value)
  require has_average(row, frame, average, remainder, error)

  spec miss = miss_of(value, 0, average, left)
  spec sum = remainder +% miss

  claim has_average(row, frame + 1, average +% (sum >> 4), sum & 15, add_error(error, miss, left))

  if is_tame(row) and left > 0 {
    level_stays_near(row, :level_16, frame)
    stays_near(row, frame + 1)
  }
}

// Whether these are the best predictor's exact state, and the total of its codes, after some
// frames.
spec fn is_coding(row: Window, frames: Int, base: Int, sum: Int, total: Int) -> Bool {
  opaque
  best = row.best()
  if is_tame(row) {
    total == exact.zero_bits(best_residuals(row), 0, frames)
      and if frames <= row.values.size {
        sum == narrow_sum(row, best, frames)
          and base == if best.follows_steps { row.value(frames - 1) } else { origin(row, best) }
      }
  }
}

spec fn is_code(row: Window, frame: Int, code: Int) -> Bool {
  if is_tame(row) { code == code_of(item(best_residuals(row), frame)) }
}

proof fn errors_grow(row: Window, predictor: Predictor, frames: Int, more: Int) {
  require 0 <= frames <= more

  claim row.error(predictor, frames) <= row.error(predictor, more)
  decreases more

  if frames < more { errors_grow(row, predictor, frames, more - 1) }
}

proof fn error_limits_codes(row: Window, predictor: Predictor, frames: Int) {
  require 0 <= frames <= row.values.size

  claim exact.zero_bits(row.residuals(predictor), 0, frames) <= 2 * row.error(predictor, frames)
  claim (row.sum(predictor, frames) - row.sum(predictor, 0)).abs() <= row.error(predictor, frames)
  decreases frames

  if frames > 0 { error_limits_codes(row, predictor, frames - 1) }
}

// The best predictor is no worse than `level_1`, whose error is the row's travel.
proof fn best_error_is_small(row: Window, frames: Int) {
  require is_tame(row), 0 <= frames <= row.values.size

  claim row.error(row.best(), frames) <= max_travel

  prove every count in 1..predictor_count + 1 {
    row.total_error(row.best_of(count)) <= row.total_error(level_1)
  }

  step_errors_are_travel(row, row.values.size)
  errors_grow(row, row.best(), frames, row.values.size)
}

proof fn coding_step(
  row: Window,
  frame: Int,
  value: i16,
  base: i16,
  sum: i16,
  total: u16,
  shift: i16,
  left: i16,
) {
  require is_tame(row), frame >= 0, has_value(row, frame, value), shift == row.best().shift
  require is_coding(row, frame, base, sum, total), left == row.values.size - frame

  spec miss = miss_of(value, base, sum >> Int(shift & 15), left)
  spec code = to_code(miss)

  claim is_code(row, frame, code)
  claim is_coding(
    row,
    frame + 1,
    if row.best().follows_steps { value } else { base },
    sum +% miss,
    total +% code,
  )

  if frame < row.values.size {
    spec best = row.best()
    best_error_is_small(row, frame + 1)
    error_limits_codes(row, best, frame + 1)
    if best != :level_16 { trial_fits(row, best, frame) }
    prove fits_i16(narrow_sum(row, best, frame + 1))
    prove miss == row.residual(best, frame)
  }
}

proof fn too_few_low_bits(total: Int, count: Int, from: Int, bits: Int) {
  require total >= 0, 0 <= from <= bits < 30

  claim (bits < fewest_low_bits(total, count, from)) == (total >> bits > 3 * count)
  claim total >> bits <= total >> from
  decreases bits - from

  if from == bits { return }
  too_few_low_bits(total, count, from + 1, bits)
}

// What `count_zero_bits` has for one lane after some frames.
spec fn lane_zero_bits(codes: Codes, lane: Int, low_bits: i16, more: Int, frames: Int) -> u16 {
  require 0 <= lane < lanes, 0 <= more < 3, frames <= block_frames

  if frames <= 0 { return 0 }
  lane_zero_bits(codes, lane, low_bits, more, frames - 1)
    +% ((codes[frames - 1][lane] >> Int(low_bits & 15)) >> more)
}

proof fn zero_bits_are_exact(
  row: Window,
  codes: Codes,
  lane: Int,
  low_bits: i16,
  more: Int,
  frames: Int,
) {
  require 0 <= lane < lanes, 0 <= more < 3, 0 <= frames <= block_frames, 0 <= low_bits <= 15
  require has_codes_of(codes, lane, row),
    all_zero_bits(best_residuals(row), low_bits + more) <= 65_535

  claim lane_zero_bits(codes, lane, low_bits, more, frames)
    == exact.zero_bits(best_residuals(row), low_bits + more, frames)
  decreases frames

  if frames == 0 { return }
  zero_bits_are_exact(row, codes, lane, low_bits, more, frames - 1)
  exact.zero_bits_are_limited(best_residuals(row), low_bits + more, frames)
  shifts_add_up(codes[frames - 1][lane], low_bits, more)
}

proof fn shifts_add_up(code: u16, low_bits: i16, more: Int) {
  require 0 <= low_bits <= 15, 0 <= more < 3

  claim (code >> Int(low_bits & 15)) >> more == Int(code) >> (low_bits + more)
}

spec fn is_chosen(
  plans: Plans,
  lane: Int,
  count: i16,
  total: u16,
  fewest: i16,
  zero_bits: [u16; 3],
) -> Bool {
  require 0 <= lane < lanes

  (more, size) = extra_bits(count, fewest, zero_bits)
  plans.sizes[lane] == (if total == 0 { 1 } else { 1 +% size })
    and plans.low_bits[lane] == (if total == 0 { all_zero_field } else { fewest +% more })
    and if plans.fits[lane] != 0 { more != 2 or count >= block_frames }
}

proof fn size_is_exact(row: Window, codes: Codes, lane: Int, fewest: i16, more: Int) {
  require is_tame(row), 0 <= lane < lanes, has_codes_of(codes, lane, row), 0 <= more < 3
  require fewest <= 13,
    fewest == fewest_low_bits(all_zero_bits(best_residuals(row), 0), row.values.size, 0)

  spec size = rice_size(best_residuals(row), fewest + more)

  claim all_zero_bits(best_residuals(row), fewest + more) <= 3 * row.values.size
  claim size <= 160
    and size == coded_size(
      i16(row.values.size),
      i16(fewest + more),
      lane_zero_bits(codes, lane, fewest, more, block_frames),
    )

  encoding.row_can_be_coded(row)
  exact.quotients_are_short(best_residuals(row), fewest + more)
  zero_bits_are_exact(row, codes, lane, fewest, more, block_frames)
  exact.zero_bits_are_limited(best_residuals(row), fewest + more, block_frames)
}

proof fn coding_is_exact(row: Window, codes: Codes, lane: Int, fewest: i16) {
  spec residuals = best_residuals(row)
  spec total = exact.zero_bits(residuals, 0, block_frames)
  spec count = row.values.size

  require is_tame(row), 0 <= lane < lanes, has_codes_of(codes, lane, row)
  require fewest == min(14, fewest_low_bits(total, count, 0))

  spec extra = extra_bits(i16(count), fewest, [
    lane_zero_bits(codes, lane, fewest, 0, block_frames),
    lane_zero_bits(codes, lane, fewest, 1, block_frames),
    lane_zero_bits(codes, lane, fewest, 2, block_frames),
  ])

  claim fewest <= 13 and 0 <= extra.0 <= 2 and extra.1 <= 160
  claim if total == 0 { coding_of(row) == :all_zero and row_cost(row) == 1 }
  claim if total != 0 and (extra.0 != 2 or count == block_frames) {
    coding_of(row) == :rice(fewest + extra.0) and row_cost(row) == 1 + extra.1
  }

  best_error_is_small(row, count)
  error_limits_codes(row, row.best(), count)
  exact.zero_bits_are_limited(residuals, 0, block_frames)
  too_few_low_bits(total, count, 0, 13)
  size_is_exact(row, codes, lane, fewest, 0)
  size_is_exact(row, codes, lane, fewest, 1)
  size_is_exact(row, codes, lane, fewest, 2)

  // Two more low bits leave at most 48 zeros, which is less than a full row's third would cost.
  exact.a_low_bit_halves(residuals, fewest, count)
  exact.a_low_bit_halves(residuals, fewest + 1, count)
  prove if extra.0 != 2 or count == block_frames {
    best_low_bits(residuals, fewest) == fewest + extra.0
  } by {
    unfold best_low_bits(residuals, fewest) 3
  }
}
