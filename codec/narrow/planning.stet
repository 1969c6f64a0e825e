// Chooses the predictors and codings of 32 rows at once, one in each lane, just as prediction.stet
// and rice.stet would. Here a vector holds one frame of every row.
//
// A row that's too wild for 16 bits is found first, and its lane is given zeros. A lane's
// predictors stop where its row ends. So nothing overflows, and the operators wrap only to keep
// guards out of the loops.

part planning_bounds

import ../exact/codes as exact { all_zero_bits, best_low_bits, code_of, fewest_low_bits, rice_size }
import ../exact/encoding { best_residuals, coding_of, coding_field_of, row_cost }
import ../exact/windows { Window, item, times_window, total_of_last }
import ../prediction { Predictor, predictor_count, window_of }
import ../row_header { all_zero_field }
import ../rows { Row, block_frames, history }
import ./predictors as positions {
  first_trend, level_1, level_16, level_2, level_4, shift_of, trend_count,
}
import ./vectors { Vector, lanes, narrow_limit, vector_of, zeros }

pub const window_size = history + block_frames

// If a row and the eight frames before it travel no further than this, up and down, then each of
// its sums, errors and codes fits. Only the error of `level_16` may not, and then it can't be the
// least.
const max_travel = 8000

// A plan is only valid where `fits` isn't 0. Its low bits are as in the row's header, and its size
// includes that.
pub data Plans { fits: Vector, predictors: Vector, low_bits: Vector, sizes: Vector }

pub type Codes = [[u16; lanes]; block_frames]
type Totals = [u16; lanes]

// The first `count` frames of one lane's row.
pub spec fn lane_of(window: [Vector], lane: Int, count: Int) -> Window {
  opaque

  require window.size == window_size, 0 <= lane < lanes

  claim result.before.size == history and result.values.size == count.clamp(0, block_frames)
  claim every at in 0..history { result.before[at] == window[at][lane] }
  claim every at in 0..result.values.size { result.values[at] == window[history + at][lane] }

  values = window.map(vector => Int(vector[lane]))
  Window {
    before: values[..history],
    values: values[history..history + count.clamp(0, block_frames)],
  }
}

spec fn row_in(window: [Vector], counts: Vector, lane: Int) -> Window {
  require window.size == window_size, 0 <= lane < lanes

  lane_of(window, lane, counts[lane])
}

// Whether each lane has no frames, or a row that's within `narrow_limit`.
pub spec fn are_narrow(window: [Vector], counts: Vector) -> Bool {
  window.size == window_size and every lane in 0..lanes {
    0 <= counts[lane] <= block_frames
      and (counts[lane] == 0 or row_in(window, counts, lane).is_within(narrow_limit))
  }
}

// Whether a lane has the plan that unlimited integers give for this row.
pub spec fn is_plan_of(plans: Plans, lane: Int, row: Window) -> Bool {
  require 0 <= lane < lanes

  plans.predictors[lane] == Int(row.best())
    and plans.low_bits[lane] == coding_field_of(coding_of(row))
    and (plans.low_bits[lane] <= 15 or plans.low_bits[lane] == all_zero_field)
    and plans.sizes[lane] == row_cost(row)
}

// Whether a lane has this row's codes, followed by zeros.
pub spec fn has_codes_of(codes: Codes, lane: Int, row: Window) -> Bool {
  require 0 <= lane < lanes

  every frame in 0..block_frames {
    codes[frame][lane] == code_of(item(best_residuals(row), frame))
  }
}

// Plans the first `counts` frames of each row, and works out their Rice codes.
pub inline fn plan(window: [Vector], counts: Vector, edit codes: Codes) -> Plans {
  require window.size == window_size
  proved require are_narrow(window, counts)

  claim every lane in 0..lanes {
    if counts[lane] > 0 and result.fits[lane] != 0 {
      is_plan_of(result, lane, row_in(window, counts, lane))
        and has_codes_of(codes, lane, row_in(window, counts, lane))
    }
  }

  (travel, step_errors) = measure_travel(window, counts)
  start = Start(window, vector_of(lane => if travel[lane] <= max_travel { -1 } else { 0 }))
  predictors = best_predictors(window, counts, start, step_errors)
  totals = work_out_codes(window, counts, start, predictors, edit codes)
  low_bits = least_low_bits(totals, counts)
  zero_bits = count_zero_bits(codes, low_bits)
  plans = choose_codings(counts, travel, predictors, totals, low_bits, zero_bits)
  prove every lane in 0..lanes {
    if counts[lane] > 0 and plans.fits[lane] != 0 {
      is_plan_of(plans, lane, row_in(window, counts, lane))
    }
  } by {
    coding_is_exact(row_in(window, counts, lane), codes, lane, low_bits[lane])
  }

  plans
}

// As in rice.stet, this starts where the quotients average at most 3.
inline fn least_low_bits(totals: Totals, counts: Vector) -> Vector {
  claim every lane in 0..lanes {
    if 1 <= counts[lane] <= block_frames {
      result[lane] == min(14, fewest_low_bits(totals[lane], counts[lane], 0))
    }
  }

  var low_bits = zeros
  for bits in 0..14 {
    invariant every lane in 0..lanes {
      if 1 <= counts[lane] <= block_frames {
        low_bits[lane] == min(bits, fewest_low_bits(totals[lane], counts[lane], 0))
      }
    }

    prove every lane in 0..lanes {
      (bits < fewest_low_bits(totals[lane], counts[lane], 0))
        == (Int(totals[lane]) >> bits > 3 * counts[lane])
    } by {
      too_few_low_bits(totals[lane], counts[lane], 0, bits)
    }

    for lane in 0..lanes {
      low_bits[lane] +%= if totals[lane] >> bits > 3 *% u16.wrap(counts[lane]) { 1 } else { 0 }
    }
  }

  low_bits
}

// The 0 bits in each row's quotients, with these low bits and with one or two more.
inline fn count_zero_bits(codes: Codes, low_bits: Vector) -> [Totals; 3] {
  claim every lane in 0..lanes {
    every more in 0..3 {
      result[more][lane] == lane_zero_bits(codes, lane, low_bits[lane], more, block_frames)
    }
  }

  var zero_bits = [[u16(0); lanes]; 3]
  for frame in 0..block_frames {
    for lane in 0..lanes {
      invariant every other in 0..lanes {
        every more in 0..3 {
          zero_bits[more][other] == lane_zero_bits(
            codes,
            other,
            low_bits[other],
            more,
            if other < lane { frame + 1 } else { frame },
          )
        }
      }

      quotient = codes[frame][lane] >> Int(low_bits[lane] & 15)
      for more in 0..3 { zero_bits[more][lane] +%= quotient >> more }
    }
  }

  zero_bits
}

// A full row never gains by a third extra bit. A short one may, since its planes are padded.
inline fn choose_codings(
  counts: Vector,
  travel: Totals,
  predictors: Vector,
  totals: Totals,
  fewest: Vector,
  zero_bits: [Totals; 3],
) -> Plans {
  claim result.predictors == predictors
  claim every lane in 0..lanes {
    is_chosen(result, lane, counts[lane], totals[lane], fewest[lane], [
      zero_bits[0][lane],
      zero_bits[1][lane],
      zero_bits[2][lane],
    ]) and if result.fits[lane] != 0 { travel[lane] <= max_travel }
  }

  var fits = zeros, sizes = zeros, low_bits = zeros
  for lane in 0..lanes {
    (count, bits) = (counts[lane], fewest[lane])
    (more, size) =
      extra_bits(count, bits, [zero_bits[0][lane], zero_bits[1][lane], zero_bits[2][lane]])
    sizes[lane] = 1 +% if totals[lane] == 0 { 0 } else { size }
    low_bits[lane] = if totals[lane] == 0 { all_zero_field } else { bits +% more }
    fits[lane] = if (travel[lane] > max_travel) | ((more == 2) & (count < block_frames)) {
      0
    } else {
      1
    }
  }

  Plans { fits, predictors, low_bits, sizes }
}

// How many more low bits a row should have, up to two, and its size with them.
inline fn extra_bits(count: i16, bits: i16, zero_bits: [u16; 3]) -> (i16, i16) {
  first = coded_size(count, bits, zero_bits[0])
  second = coded_size(count, bits +% 1, zero_bits[1])
  third = coded_size(count, bits +% 2, zero_bits[2])
  more: i16 = if second > first { 0 } else if third > second { 1 } else { 2 }
  (more, if second > first { first } else { min(second, third) })
}

// How far each row travels with the eight frames before it, and without them.
inline fn measure_travel(window: [Vector], counts: Vector) -> (Totals, Totals) {
  require window.size == window_size
  proved require are_narrow(window, counts)

  claim every lane in 0..lanes {
    has_traveled(row_in(window, counts, lane), -8, block_frames, result.0[lane])
      and has_traveled(row_in(window, counts, lane), 0, block_frames, result.1[lane])
  }

  var before = [u16(0); lanes], within = [u16(0); lanes], left = counts
  for frame in history - 8..history {
    invariant every lane in 0..lanes {
      has_traveled(row_in(window, counts, lane), -8, frame - history, before[lane])
    }

    for lane in 0..lanes {
      before[lane] = add_error(before[lane], window[frame][lane] -% window[frame - 1][lane], 1)
    }
  }

  for frame in history..window_size {
    invariant every lane in 0..lanes { left[lane] == counts[lane] - (frame - history) }
    invariant every lane in 0..lanes {
      has_traveled(row_in(window, counts, lane), 0, frame - history, within[lane])
    }

    for lane in 0..lanes {
      step = window[frame][lane] -% window[frame - 1][lane]
      within[lane] = add_error(within[lane], step, left[lane])
      left[lane] -%= 1
    }
  }

  for lane in 0..lanes { before[lane] = before[lane].saturating_add(within[lane]) }
  (before, within)
}

inline fn coded_size(count: i16, low_bits: i16, zero_bits: u16) -> i16 {
  low_bits *% ((count +% 7) >> 3) +% ((count +% i16.wrap(zero_bits) +% 7) >> 3)
}

// Each predictor's starting sum, in the order of their table. Those of values are measured from
// `last`, to keep them small, except that `level_16` is measured from `average`. `mask` clears the
// lanes of rows that are too wild.
data Start { mask: Vector, last: Vector, average: Vector, sums: [Vector; predictor_count] }

inline fn Start.new(window: [Vector], mask: Vector) -> Start {
  require window.size == window_size

  claim every lane in 0..lanes {
    every count in 0..block_frames + 1 {
      if mask[lane] == -1 { result.is_start_of(lane_of(window, lane, count), lane) }
    }
  }

  var before = [zeros; history]
  for frame in 0..history { before[frame] = masked(window[frame], mask) }

  var sixteenths = zeros, remainders = vector_of(_ => 8)
  for frame in 0..history {
    invariant every lane in 0..lanes {
      -2048 * frame <= sixteenths[lane] <= 2047 * frame
        and 8 <= remainders[lane] <= 8 + 15 * frame
        and 16 * sixteenths[lane] + remainders[lane] == 8 + lane_total(before, lane, frame)
    }

    for lane in 0..lanes { sixteenths[lane] +%= before[frame][lane] >> 4 }
    for lane in 0..lanes { remainders[lane] +%= before[frame][lane] & 15 }
  }

  last = vector_of(lane => before[history - 1][lane])
  var sums = [zeros; predictor_count]
  sums[level_2] = vector_of(lane => 1 +% before[history - 2][lane] -% last[lane])
  earlier = vector_of(
    lane => (before[history - 3][lane] -% last[lane]) +% (before[history - 4][lane] -% last[lane])
  )
  sums[level_4] = vector_of(lane => 1 +% sums[level_2][lane] +% earlier[lane])
  sums[level_16] = vector_of(lane => remainders[lane] & 15)

  spec level_sums = sums
  for shift in 0..trend_count {
    invariant every index in 0..first_trend { sums[index] == level_sums[index] }
    invariant every done in 0..shift {
      every lane in 0..lanes {
        sums[first_trend + done][lane] == trend_sum(before, done, lane)
      }
    }

    for lane in 0..lanes {
      sums[first_trend + shift][lane] = trend_sum(before, shift, lane)
    }
  }

  average = vector_of(lane => sixteenths[lane] +% (remainders[lane] >> 4))
  start = Start { mask, last, average, sums }
  prove every lane in 0..lanes {
    every count in 0..block_frames + 1 {
      if mask[lane] == -1 { start.is_start_of(lane_of(window, lane, count), lane) }
    }
  } by {
    spec row = lane_of(window, lane, count)
    prove is_tame(row)
    prove every frame in 0..history { before[frame][lane] == row.before[frame] }
    start_fits(row)
    totals_agree(before, lane, row, history)
    prove 16 * average[lane] + sums[level_16][lane] == row.sum(:level_16, 0)
    prove sums[level_1][lane] == narrow_sum(row, :level_1, 0)
    prove sums[level_2][lane] == narrow_sum(row, :level_2, 0)
    prove sums[level_4][lane] == narrow_sum(row, :level_4, 0) by {
      unfold total_of_last(row.before, 4) 5
    }

    prove every shift in 0..trend_count {
      trend_sum(before, shift, lane) == narrow_sum(row, Predictor.all[first_trend + shift], 0)
    } by {
      cases shift
    }

    prove every index in 0..predictor_count {
      sums[index][lane] == narrow_sum(row, Predictor.all[index], 0)
    } by {
      cases index
    }
  }

  start
}

inline fn trend_sum(before: [Vector; history], shift: Int, lane: Int) -> i16 {
  require 0 <= shift < trend_count, 0 <= lane < lanes

  steps = before[history - 1][lane] -% before[history - 1 - (1 << shift)][lane]
  steps +% i16((1 << shift) / 2)
}

inline fn masked(values: Vector, mask: Vector) -> Vector {
  claim every lane in 0..lanes { mask[lane] != -1 or result[lane] == values[lane] }

  vector_of(lane => values[lane] & mask[lane])
}

// Returns the predictor with the smallest total error. That of `level_1` is already known.
inline fn best_predictors(
  window: [Vector],
  counts: Vector,
  start: Start,
  step_errors: Totals,
) -> Vector {
  require window.size == window_size
  proved require are_narrow(window, counts)
  proved require every lane in 0..lanes {
    start.is_start_of(row_in(window, counts, lane), lane)
      and has_traveled(row_in(window, counts, lane), 0, block_frames, step_errors[lane])
  }

  claim every lane in 0..lanes {
    if is_tame(row_in(window, counts, lane)) {
      result[lane] == Int(row_in(window, counts, lane).best())
    }
  }

  errors = total_errors(window, counts, start)
  var best = zeros, least = copy step_errors
  prove every lane in 0..lanes {
    if is_tame(row_in(window, counts, lane)) {
      least[lane] == row_in(window, counts, lane).total_error(level_1) and least[lane] <= max_travel
    }
  } by {
    step_errors_are_travel(row_in(window, counts, lane), counts[lane])
  }

  for index in level_2..predictor_count {
    invariant every lane in 0..lanes {
      if is_tame(row_in(window, counts, lane)) {
        best[lane] == row_in(window, counts, lane).best_of(index)
          and least[lane] == row_in(window, counts, lane).total_error(best[lane])
          and least[lane] <= max_travel
      }
    }

    best =
      vector_of(lane => if errors[index][lane] < least[lane] { i16(index) } else { best[lane] })
    for lane in 0..lanes { least[lane] = min(least[lane], errors[index][lane]) }
  }

  best
}

// Runs every predictor but `level_1` over the rows, and returns each one's total error.
inline fn total_errors(
  window: [Vector],
  counts: Vector,
  start: Start,
) -> [Totals; predictor_count] {
  require window.size == window_size
  proved require are_narrow(window, counts)
  proved require every lane in 0..lanes { start.is_start_of(row_in(window, counts, lane), lane) }

  claim every index in level_2..predictor_count {
    every lane in 0..lanes {
      is_total_error(row_in(window, counts, lane), index, result[index][lane])
    }
  }

  var errors = [[u16(0); lanes]; predictor_count], sums = start.sums, average = start.average
  var previous = start.last, left = counts
  for frame in history..window_size {
    spec step = Step { window, counts, frame: frame - history }

    invariant step.has_left(left) and step.has_values(step.frame - 1, previous)
    invariant step.has_averages(average, sums[level_16], errors[level_16])
    invariant step.has_trials(0, sums, errors)

    values = masked(window[frame], start.mask)
    try_level_16(
      values,
      left,
      proof_only(step),
      edit average,
      edit sums[level_16],
      edit errors[level_16],
    )
    try_the_rest(values, previous, start.last, left, proof_only(step), edit sums, edit errors)
    previous = values
    for lane in 0..lanes { left[lane] -%= 1 }
  }

  errors
}

// Moves each predictor but `level_1` and `level_16` on by a frame. A trend is measured from the
// `previous` frame, and a level from the `last` one before the row.
inline fn try_the_rest(
  values: Vector,
  previous: Vector,
  last: Vector,
  left: Vector,
  step: ProofOnly<Step>,
  edit sums: [Vector; predictor_count],
  edit errors: [Totals; predictor_count],
) {
  proved require step.has_left(left) and step.has_trials(0, sums, errors)
  proved require step.has_values(step.frame, values)
    and step.has_values(step.frame - 1, previous)
    and step.has_values(-1, last)

  claim step.has_trials(predictor_count, sums, errors)
  claim sums[level_16] == old sums[level_16] and errors[level_16] == old errors[level_16]

  for index in 0..predictor_count {
    invariant step.has_trials(index, sums, errors)

    if index == level_1 or index == level_16 { continue }
    predictor = Predictor.all[index]
    bases = vector_of(lane => if predictor.follows_steps { previous[lane] } else { last[lane] })
    spec (own_sums, own_errors) = (sums[index], errors[index])
    try_predictor(values, bases, predictor.shift, left, edit sums[index], edit errors[index])
    prove every lane in 0..lanes {
      has_reached(step.row(lane), index, step.frame + 1, sums[index][lane], errors[index][lane])
    } by {
      spec (sum, error) = (own_sums[lane], own_errors[lane])
      trial_step(
        step.row(lane),
        index,
        step.frame,
        values[lane],
        bases[lane],
        sum,
        error,
        left[lane],
      )
    }
  }
}

// Moves one predictor on by a frame.
inline fn try_predictor(
  values: Vector,
  bases: Vector,
  shift: Int,
  left: Vector,
  edit sums: Vector,
  edit errors: Totals,
) {
  require 0 <= shift <= 4

  claim every lane in 0..lanes {
    miss = miss_of(values[lane], bases[lane], old sums[lane] >> shift, left[lane])
    sums[lane] == old sums[lane] +% miss and errors[lane] == old errors[lane] +% miss.abs()
  }

  for lane in 0..lanes {
    miss = miss_of(values[lane], bases[lane], sums[lane] >> shift, left[lane])
    sums[lane] +%= miss
    errors[lane] +%= miss.abs()
  }
}

// The whole sum of 16 values may not fit, so this keeps their average and its remainder.
inline fn try_level_16(
  values: Vector,
  left: Vector,
  step: ProofOnly<Step>,
  edit average: Vector,
  edit remainders: Vector,
  edit errors: Totals,
) {
  proved require step.has_left(left) and step.has_values(step.frame, values)
  proved require step.has_averages(average, remainders, errors)

  claim Step { ..step, frame: step.frame + 1 }.has_averages(average, remainders, errors)
  claim every lane in 0..lanes {
    miss = miss_of(values[lane], 0, old average[lane], left[lane])
    average[lane] == old average[lane] +% ((old remainders[lane] +% miss) >> 4)
      and remainders[lane] == (old remainders[lane] +% miss) & 15
      and errors[lane] == add_error(old errors[lane], miss, left[lane])
  }

  misses = vector_of(lane => miss_of(values[lane], 0, average[lane], left[lane]))
  for lane in 0..lanes { average[lane] +%= (remainders[lane] +% misses[lane]) >> 4 }
  for lane in 0..lanes { remainders[lane] = (remainders[lane] +% misses[lane]) & 15 }
  for lane in 0..lanes {
    errors[lane] = add_error(errors[lane], misses[lane], left[lane])
  }

  prove every lane in 0..lanes {
    has_average(step.row(lane), step.frame + 1, average[lane], remainders[lane], errors[lane])
  } by {
    spec (before, remainder, error) = (old average[lane], old remainders[lane], old errors[lane])
    average_step(step.row(lane), step.frame, values[lane], before, remainder, error, left[lane])
  }
}

// A total that's stuck at the top is too large for its exact size to matter.
inline fn add_error(total: u16, miss: i16, frames_left: i16) -> u16 {
  if frames_left > 0 { total.saturating_add(miss.abs()) } else { total }
}

// How far a value is from its prediction. Past a row's end that's 0, which leaves a predictor
// alone.
inline fn miss_of(value: i16, base: i16, average: i16, frames_left: i16) -> i16 {
  if frames_left > 0 { value -% base -% average } else { 0 }
}

// Runs each row's own predictor, and returns the total of its codes.
inline fn work_out_codes(
  window: [Vector],
  counts: Vector,
  start: Start,
  predictors: Vector,
  edit codes: Codes,
) -> Totals {
  require window.size == window_size
  proved require are_narrow(window, counts)
  proved require every lane in 0..lanes {
    start.is_start_of(row_in(window, counts, lane), lane)
      and if is_tame(row_in(window, counts, lane)) {
        predictors[lane] == Int(row_in(window, counts, lane).best())
      }
  }

  claim every lane in 0..lanes {
    if is_tame(row_in(window, counts, lane)) {
      has_codes_of(codes, lane, row_in(window, counts, lane))
        and result[lane]
          == exact.zero_bits(best_residuals(row_in(window, counts, lane)), 0, block_frames)
    }
  }

  // The sum of `level_1` starts at 0.
  var sums = zeros, totals = [u16(0); lanes], left = counts
  for index in level_2..predictor_count {
    invariant every lane in 0..lanes {
      sums[lane]
        == if level_2 <= predictors[lane] < index { start.sums[predictors[lane]][lane] } else { 0 }
    }

    for lane in 0..lanes {
      sums[lane] = if predictors[lane] == i16(index) { start.sums[index][lane] } else { sums[lane] }
    }
  }

  own_shifts = vector_of(lane => shift_of(predictors[lane]))
  var bases = vector_of(lane => if predictors[lane] == i16(level_16) {
    start.average[lane]
  } else {
    start.last[lane]
  })

  for frame in 0..block_frames {
    invariant every done in 0..frame {
      every lane in 0..lanes {
        is_code(row_in(window, counts, lane), done, codes[done][lane])
      }
    }

    for lane in 0..lanes {
      invariant every other in 0..lanes {
        done = if other < lane { frame + 1 } else { frame }
        left[other] == counts[other] - done
          and is_coding(
            row_in(window, counts, other),
            done,
            bases[other],
            sums[other],
            totals[other],
          )
      }

      invariant every other in 0..lane {
        is_code(row_in(window, counts, other), frame, codes[frame][other])
      }

      value = window[history + frame][lane] & start.mask[lane]
      spec row = row_in(window, counts, lane)
      proof if is_tame(row) {
        coding_step(
          row,
          frame,
          value,
          bases[lane],
          sums[lane],
          totals[lane],
          own_shifts[lane],
          left[lane],
        )
      }

      miss = miss_of(value, bases[lane], sums[lane] >> Int(own_shifts[lane] & 15), left[lane])
      sums[lane] +%= miss
      bases[lane] = if predictors[lane] >= i16(first_trend) { value } else { bases[lane] }
      code = to_code(miss)
      codes[frame][lane] = code
      totals[lane] +%= code
      left[lane] -%= 1
    }
  }

  totals
}

inline fn to_code(miss: i16) -> u16 {
  claim result == code_of(miss)

  u16.wrap((miss +% miss) ^ (miss >> 15))
}

// One lane's row and the end of the one before it, for the 32-bit code.
pub fn widened_rows(window: [Vector], lane: Int) -> (Row, Row) {
  require window.size == window_size, 0 <= lane < lanes

  claim every count in 1..block_frames + 1 {
    window_of(result.0, result.1, count) == lane_of(window, lane, count)
  }

  var before = [i32(0); block_frames], row = [i32(0); block_frames]
  for frame in 0..history { before[block_frames - history + frame] = window[frame][lane] }
  for frame in 0..block_frames { row[frame] = window[history + frame][lane] }
  (before, row)
}
