// Undoes prediction.stet's work for eight channels at once, each in its own lanes with its own
// predictor. The four runs of a tile are restored side by side, since a predictor's sum at the
// start of a run depends only on the total of the residuals before it.
//
// While the values stay within `max_magnitude`, nothing here overflows. The operators wrap so that
// a forged recording can't cause a panic.

import masks

import ../prediction { Predictor }
import ./row_reader { Group }
import ./vectors { Tile, Vector, lanes, max_magnitude, run, transposed, vector_of }

// The predictors of a group's channels, and where they've got to. Every run holds the same. A value
// is predicted to be `base + (sum >> shift)`, and `base` moves with it if it follows steps.
pub data State { follows_steps: Vector, shifts: Vector, sums: Vector, bases: Vector }

// Starts a block. `before` is the transposed tile that ended the last one.
pub inline fn State.new(group: Group, before: Tile) -> State {
  var codes = [u8(0); lanes]
  for lane in 0..lanes { codes[lane] = group.predictors[lane % run] }
  predictors = vector_of(lane => codes[lane])
  follows_steps = vector_of(lane => predictors[lane] >> 2)
  shifts = vector_of(lane => if predictors[lane] == 3 { 4 } else { predictors[lane] & 3 })

  // The sum of a window of values may not fit, so its sixteenths and their remainders are kept
  // apart.
  last = vector_of(lane => before[7][lane] +% if shifts[lane] >= 1 { before[6][lane] } else { 0 })
  next = vector_of(lane => if shifts[lane] >= 2 { before[5][lane] +% before[4][lane] } else { 0 })
  third = vector_of(lane => before[3][lane] +% before[2][lane])
  first = vector_of(lane => before[1][lane] +% before[0][lane])
  sixteenths = window_sum(shifts, last, next, third, first, pair => pair >> 4)
  remainders = window_sum(shifts, last, next, third, first, pair => pair & 15)

  run_before = moved_on(before[7], 1)
  var sums = [i16(0); lanes], bases = [i16(0); lanes]
  for lane in 0..lanes {
    shift = shifts[lane]
    near = if shift == 0 { before[6][lane] } else { before[5][lane] }
    far = if shift == 2 { before[3][lane] } else { run_before[lane] }
    steps = before[7][lane] -% if shift < 2 { near } else { far }
    half_window = (i16(1) <<% Int(shift & 7)) >> 1
    average = sixteenths[lane] <<% Int((4 -% shift) & 7)
    sum = if follows_steps[lane] != 0 { steps } else { remainders[lane] }
    sums[lane] = sum.saturating_add(half_window)  // One that's stuck at the top has no room.
    bases[lane] = if follows_steps[lane] != 0 { before[7][lane] } else { average }
  }

  State { follows_steps, shifts, sums: last_run(sums), bases: last_run(bases) }
}

// Adds up a part of each pair of values in a window. Only the last run of the result is of use.
inline fn window_sum(
  shifts: Vector,
  last: Vector,
  next: Vector,
  third: Vector,
  first: Vector,
  part_of: fn(i16) -> i16,
) -> Vector {
  four = vector_of(lane => part_of(last[lane]) +% part_of(next[lane]))
  eight = vector_of(lane => four[lane] +% part_of(third[lane]) +% part_of(first[lane]))
  earlier = moved_on(eight, 1)
  vector_of(lane => if shifts[lane] == 4 { eight[lane] +% earlier[lane] } else { four[lane] })
}

// Whether any Group's residuals can be added to the sums. Only a joint that leaps fails this.
pub inline fn State.has_room(self) -> Bool {
  masks.bitmask_x32(lane => @sums[lane].abs() > max_magnitude) == 0
}

// Turns a transposed tile of residuals into one of values.
pub inline fn State.restore(edit self, residuals: Tile) -> Tile {
  var totals = residuals[0]
  for i in 1..run {
    for lane in 0..lanes { totals[lane] +%= residuals[i][lane] }
  }

  var sums = plus_earlier_runs(@sums, totals), values = [[i16(0); lanes]; run]
  for i in 0..run {
    for lane in 0..lanes {
      values[i][lane] = (sums[lane] >> Int(@shifts[lane] & 15)) +% residuals[i][lane]
      sums[lane] +%= residuals[i][lane]
    }
  }

  for i in 1..run {
    for lane in 0..lanes {
      (value, earlier) = (values[i][lane], values[i - 1][lane])
      values[i][lane] = if @follows_steps[lane] != 0 { value +% earlier } else { value }
    }
  }

  travel = vector_of(lane => if @follows_steps[lane] != 0 { values[7][lane] } else { 0 })
  bases = plus_earlier_runs(@bases, travel)
  for i in 0..run {
    for lane in 0..lanes { values[i][lane] +%= bases[lane] }
  }

  @sums = last_run(sums)
  @bases = last_run(vector_of(lane => bases[lane] +% travel[lane]))
  values
}

inline fn plus_earlier_runs(start: Vector, totals: Vector) -> Vector {
  (one, two, three) = (moved_on(totals, 1), moved_on(totals, 2), moved_on(totals, 3))
  vector_of(lane => start[lane] +% (one[lane] +% two[lane] +% three[lane]))
}

// Moves each run to a later one, and brings in zeros.
inline fn moved_on(vector: Vector, runs: Int) -> Vector {
  require 1 <= runs <= 3

  vector_of(lane => if lane >= runs * run { vector[lane - runs * run] } else { 0 })
}

inline fn last_run(vector: Vector) -> Vector { vector_of(lane => vector[3 * run + lane % run]) }
