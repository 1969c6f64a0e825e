// Chooses the predictors and codings of 32 rows at once, one in each lane, just as prediction.stet
// and rice.stet would. Here a vector holds one frame of every row.
//
// A row that's too wild for 16 bits is found first, and its lane is given zeros. So no row's values
// overflow, and the operators wrap only to keep guards out of the loops.

import ../format { all_zero_mark }
import ../rows { Row, block_frames, history }
import ./vectors { Vector, lanes, vector_of, zeros }

pub const window_size = history + block_frames

// If a row and the eight frames before it travel no further than this, up and down, then each of
// its sums, errors and codes fits. Only the error of `level_16` may not, and then it can't be the
// least.
const max_travel = 8000

// A plan is only valid where `fits` isn't 0. Its low bits are as in the row's header, and its size
// includes that.
pub data Plans { fits: Vector, predictors: Vector, low_bits: Vector, sizes: Vector }

pub type Codes = [[u16; lanes]; block_frames]
type Totals = [u16; lanes]

// Plans the first `counts` frames of each row, and writes their Rice codes, followed by zeros. The
// values must be within `max_magnitude`.
pub inline fn plan(window: [Vector], counts: Vector, edit codes: Codes) -> Plans {
  require window.size == window_size

  (travel, step_errors) = measure_travel(window, counts)
  start = Start(window, vector_of(lane => if travel[lane] <= max_travel { -1 } else { 0 }))
  predictors = best_predictors(window, counts, start, step_errors)
  totals = write_codes(window, counts, start, predictors, edit codes)

  // As in rice.stet, this starts where the quotients average at most 3.
  var low_bits = zeros
  for bits in 0..14 {
    for lane in 0..lanes {
      low_bits[lane] +%= if totals[lane] >> bits > 3 *% u16.wrap(counts[lane]) { 1 } else { 0 }
    }
  }

  var zero_bits = [[u16(0); lanes]; 3]
  for frame in 0..block_frames {
    for lane in 0..lanes {
      quotient = codes[frame][lane] >> Int(low_bits[lane] & 15)
      for more in 0..3 { zero_bits[more][lane] +%= quotient >> more }
    }
  }

  // A full row never gains by a third extra bit. A short one may, since its planes are padded.
  var fits = zeros, sizes = zeros
  for lane in 0..lanes {
    (count, bits) = (counts[lane], low_bits[lane])
    first = coded_size(count, bits, zero_bits[0][lane])
    second = coded_size(count, bits +% 1, zero_bits[1][lane])
    third = coded_size(count, bits +% 2, zero_bits[2][lane])
    more: i16 = if second > first { 0 } else if third > second { 1 } else { 2 }
    size = if second > first { first } else { min(second, third) }
    sizes[lane] = 1 +% if totals[lane] == 0 { 0 } else { size }
    low_bits[lane] = if totals[lane] == 0 { all_zero_mark } else { bits +% more }
    fits[lane] = if (travel[lane] > max_travel) | ((more == 2) & (count < block_frames)) {
      0
    } else {
      1
    }
  }

  Plans { fits, predictors, low_bits, sizes }
}

// How far each row travels with the eight frames before it, and without them.
inline fn measure_travel(window: [Vector], counts: Vector) -> (Totals, Totals) {
  require window.size == window_size

  var before = [u16(0); lanes], within = [u16(0); lanes], left = counts
  for frame in history - 8..history {
    for lane in 0..lanes {
      before[lane] = add_error(before[lane], window[frame][lane] -% window[frame - 1][lane], 1)
    }
  }

  for frame in history..window_size {
    for lane in 0..lanes {
      step = window[frame][lane] -% window[frame - 1][lane]
      within[lane] = add_error(within[lane], step, left[lane])
      left[lane] -%= 1
    }
  }

  for lane in 0..lanes { before[lane] = before[lane].saturating_add(within[lane]) }
  (before, within)
}

inline fn coded_size(count: i16, low_bits: i16, zero_bits: u16) -> i16 {
  low_bits *% ((count +% 7) >> 3) +% ((count +% i16.wrap(zero_bits) +% 7) >> 3)
}

// Each predictor's starting sum, in the order of their table. Those of values are measured from
// `last`, to keep them small, except that `level_16` is measured from `average`. `mask` clears the
// lanes of rows that are too wild.
data Start { mask: Vector, last: Vector, average: Vector, sums: [Vector; 8] }

inline fn Start.new(window: [Vector], mask: Vector) -> Start {
  require window.size == window_size

  var before = [zeros; history]
  for frame in 0..history { before[frame] = masked(window[frame], mask) }

  var sixteenths = zeros, remainders = vector_of(_ => 8)
  for frame in 0..history {
    for lane in 0..lanes { sixteenths[lane] +%= before[frame][lane] >> 4 }
    for lane in 0..lanes { remainders[lane] +%= before[frame][lane] & 15 }
  }

  last = vector_of(lane => before[history - 1][lane])
  var sums = [zeros; 8]
  for lane in 0..lanes {
    sums[1][lane] = 1 +% before[history - 2][lane] -% last[lane]
    earlier = (before[history - 3][lane] -% last[lane]) +% (before[history - 4][lane] -% last[lane])
    sums[2][lane] = 1 +% sums[1][lane] +% earlier
    sums[3][lane] = remainders[lane] & 15
  }

  for shift in 0..4 {
    for lane in 0..lanes {
      steps = last[lane] -% before[history - 1 - (1 << shift)][lane]
      sums[4 + shift][lane] = steps +% i16((1 << shift) / 2)
    }
  }

  Start {
    mask,
    last,
    average: vector_of(lane => sixteenths[lane] +% (remainders[lane] >> 4)),
    sums,
  }
}

inline fn masked(values: Vector, mask: Vector) -> Vector {
  vector_of(lane => values[lane] & mask[lane])
}

const shifts = [0, 1, 2, 4, 0, 1, 2, 3]

// Returns the predictor with the smallest total error. That of `level_1` is already known.
inline fn best_predictors(
  window: [Vector],
  counts: Vector,
  start: Start,
  step_errors: Totals,
) -> Vector {
  require window.size == window_size

  var errors = [[u16(0); lanes]; 8], sums = start.sums, average = start.average
  var previous = start.last, left = counts
  for frame in history..window_size {
    values = masked(window[frame], start.mask)
    steps = vector_of(lane => values[lane] -% previous[lane])
    levels = vector_of(lane => values[lane] -% start.last[lane])
    for lane in 0..lanes {
      errors[4][lane] = add_small_error(errors[4][lane], steps[lane] -% sums[4][lane], left[lane])
      sums[4][lane] = steps[lane]

      // The whole sum of 16 values may not fit, so this keeps their average and its remainder.
      miss = values[lane] -% average[lane]
      average[lane] +%= (sums[3][lane] +% miss) >> 4
      sums[3][lane] = (sums[3][lane] +% miss) & 15
      errors[3][lane] = add_error(errors[3][lane], miss, left[lane])
    }

    for index in 0..8 {
      if index == 0 or index == 3 or index == 4 { continue }
      for lane in 0..lanes {
        target = if index < 4 { levels[lane] } else { steps[lane] }
        miss = target -% (sums[index][lane] >> shifts[index])
        sums[index][lane] +%= miss
        errors[index][lane] = add_small_error(errors[index][lane], miss, left[lane])
      }
    }

    previous = values
    for lane in 0..lanes { left[lane] -%= 1 }
  }

  var best = zeros, least = copy step_errors
  for index in 1..8 {
    for lane in 0..lanes {
      best[lane] = if errors[index][lane] < least[lane] { i16(index) } else { best[lane] }
      least[lane] = min(least[lane], errors[index][lane])
    }
  }

  best
}

// A total that's stuck at the top is too large for its exact size to matter.
inline fn add_error(total: u16, miss: i16, frames_left: i16) -> u16 {
  if frames_left > 0 { total.saturating_add(miss.abs()) } else { total }
}

inline fn add_small_error(total: u16, miss: i16, frames_left: i16) -> u16 {
  if frames_left > 0 { total +% miss.abs() } else { total }
}

// Runs each row's own predictor, and returns the total of its codes.
inline fn write_codes(
  window: [Vector],
  counts: Vector,
  start: Start,
  predictors: Vector,
  edit codes: Codes,
) -> Totals {
  require window.size == window_size

  var sums = zeros, totals = [u16(0); lanes], left = counts
  for index in 1..8 {
    for lane in 0..lanes {
      sums[lane] = if predictors[lane] == i16(index) { start.sums[index][lane] } else { sums[lane] }
    }
  }

  own_shifts = vector_of(lane => if predictors[lane] == 3 { 4 } else { predictors[lane] & 3 })
  var bases =
    vector_of(lane => if predictors[lane] == 3 { start.average[lane] } else { start.last[lane] })
  for frame in 0..block_frames {
    for lane in 0..lanes {
      value = window[history + frame][lane] & start.mask[lane]
      miss = value -% bases[lane] -% (sums[lane] >> Int(own_shifts[lane] & 15))
      sums[lane] +%= miss
      bases[lane] = if predictors[lane] >= 4 { value } else { bases[lane] }
      code = if left[lane] > 0 { u16.wrap((miss +% miss) ^ (miss >> 15)) } else { 0 }
      codes[frame][lane] = code
      totals[lane] +%= code
      left[lane] -%= 1
    }
  }

  totals
}

// One lane's row and the end of the one before it, for the 32-bit code.
pub fn widened_rows(window: [Vector], lane: Int) -> (Row, Row) {
  require window.size == window_size, 0 <= lane < lanes

  var before = [i32(0); block_frames], row = [i32(0); block_frames]
  for frame in 0..history { before[block_frames - history + frame] = window[frame][lane] }
  for frame in 0..block_frames { row[frame] = window[history + frame][lane] }
  (before, row)
}
