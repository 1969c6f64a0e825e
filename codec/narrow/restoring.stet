// Undoes prediction.stet's work for eight channels at once, each in its own lanes with its own
// predictor. The four runs of a tile are restored side by side, since a predictor's sum at the
// start of a run depends only on the total of the residuals before it.
//
// While the values stay within `narrow_limit`, nothing here overflows. The operators wrap so that
// a forged recording can't cause a panic.

part restoring_bounds

import masks

import ../exact/windows {
  Predicted, are_within, first_sum, item, times_window, total, total_of_last,
}
import ../prediction { Predictor, predictor_count }
import ../rows { FrameCount, history }
import ./predictors as positions { shift_of, trend_bit }
import ./row_reader { ResidualGroup, have_small_totals }
import ./vectors { Tile, Vector, is_narrow, lanes, narrow_limit, run, transposed, vector_of }

// The predictors of a group's channels, and where they've got to. Every run holds the same. A value
// is predicted to be `base + (sum >> shift)`, and `base` moves with it if it follows steps.
pub data State { follows_steps: Vector, shifts: Vector, sums: Vector, bases: Vector }

// Starts a block. `before` is the transposed tile that ended the last one.
pub inline fn State.new(group: ResidualGroup, before: Tile) -> State {
  claim result.starts_after(group, before)

  var codes = [u8(0); lanes]
  for lane in 0..lanes { codes[lane] = group.predictors[lane % run] }
  predictors = vector_of(lane => codes[lane])
  follows_steps = vector_of(lane => trend_bit(predictors[lane]))
  shifts = vector_of(lane => shift_of(predictors[lane]))

  // The sum of a window of values may not fit, so its sixteenths and their remainders are kept
  // apart.
  last = vector_of(lane => before[7][lane] +% if shifts[lane] >= 1 { before[6][lane] } else { 0 })
  next = vector_of(lane => if shifts[lane] >= 2 { before[5][lane] +% before[4][lane] } else { 0 })
  third = vector_of(lane => before[3][lane] +% before[2][lane])
  first = vector_of(lane => before[1][lane] +% before[0][lane])
  sixteenths = window_sum(shifts, last, next, third, first, pair => pair >> 4)
  remainders = window_sum(shifts, last, next, third, first, pair => pair & 15)

  run_before = moved_on(before[7], 1)
  steps = vector_of(lane => {
    near = if shifts[lane] == 0 { before[6][lane] } else { before[5][lane] }
    far = if shifts[lane] == 2 { before[3][lane] } else { run_before[lane] }
    before[7][lane] -% if shifts[lane] < 2 { near } else { far }
  })

  sums = vector_of(
    lane => rounded(
      if follows_steps[lane] != 0 { steps[lane] } else { remainders[lane] },
      shifts[lane],
    )
  )
  bases = vector_of(lane => {
    average = average_of(sixteenths[lane], shifts[lane])
    if follows_steps[lane] != 0 { before[7][lane] } else { average }
  })

  state = State { follows_steps, shifts, sums: last_run(sums), bases: last_run(bases) }
  prove every lane in 0..lanes {
    starts_from(state.lane(lane), group.predictors[lane % run], history_in(before, lane % run))
  } by {
    spec (end, values) = (3 * run + lane % run, history_in(before, lane % run))
    prove group.predictors[lane % run] < predictor_count and are_within(values, narrow_limit)
    spec predictor = Predictor.all[group.predictors[lane % run]]
    prove predictors[end] == Int(predictor)
      and predictors[lane] == Int(predictor)
      and predictors[end - run] == Int(predictor)
    prove shifts[end] == predictor.shift and (follows_steps[end] != 0) == predictor.follows_steps
    prove every i in 0..run {
      before[i][end] == values[run + i] and before[i][end - run] == values[i]
    }

    prove are_parts_of(values, predictor, steps[end], sixteenths[end], remainders[end]) by {
      unfold split_total(values, 16) 9
    }

    start_is_exact(values, predictor, steps[end], sixteenths[end], remainders[end])
  }

  state
}

// Adds half a window to a sum. One that's stuck at the top has no room.
inline fn rounded(sum: i16, shift: i16) -> i16 {
  sum.saturating_add((i16(1) <<% Int(shift & 7)) >> 1)
}

inline fn average_of(sixteenths: i16, shift: i16) -> i16 { sixteenths <<% Int((4 -% shift) & 7) }

// Adds up a part of each pair of values in a window. Only the last run of the result is of use.
inline fn window_sum(
  shifts: Vector,
  last: Vector,
  next: Vector,
  third: Vector,
  first: Vector,
  part_of: fn(i16) -> i16,
) -> Vector {
  four = vector_of(lane => part_of(last[lane]) +% part_of(next[lane]))
  eight = vector_of(lane => four[lane] +% part_of(third[lane]) +% part_of(first[lane]))
  earlier = moved_on(eight, 1)
  vector_of(lane => if shifts[lane] == Predictor.level_16.shift {
    eight[lane] +% earlier[lane]
  } else {
    four[lane]
  })
}

// Whether any group's residuals can be added to the sums. Only a joint that leaps fails this.
pub inline fn State.has_room(self) -> Bool {
  claim if result {
    every lane in 0..lanes { is_narrow(@sums[lane]) }
  }

  masks.bitmask_x32(lane => @sums[lane].abs() > narrow_limit) == 0
}

// Returns the transposed tile of values in one half of a block of `count` frames. `rows` is what
// the group stands for.
pub inline fn State.restore(
  edit self,
  group: ResidualGroup,
  count: FrameCount,
  half: Int,
  rows: ProofOnly<List<Predicted>>,
) -> Tile {
  require 0 <= half < 2
  proved require is_ready(self, group, rows, half * lanes)
  proved require every row in rows { row.residuals.size == count }

  claim half == 1 or is_ready(self, group, rows, lanes)
  claim every channel in 0..rows.size {
    every frame in 0..min(lanes, rows[channel].residuals.size - half * lanes) {
      is_restored(value_in(result, channel, frame), rows[channel], half * lanes + frame)
    }
  }

  frames = i16(count - half * lanes)
  var residuals = transposed(group.halves[half])
  spec runs = runs_of(self, rows, half * lanes)
  proof runs_are_ready(self, group, rows, half, residuals)
  clear_after(frames, edit residuals)
  totals = run_totals(residuals, proof_only(runs))
  var sums = plus_earlier_runs(@sums, totals)
  prove every lane in 0..lanes { runs[lane].has_sum(0, sums[lane]) } by {
    sums_add_up(old self, rows, half * lanes, totals, lane)
  }

  var values = predict_runs(residuals, @shifts, proof_only(runs), edit sums)
  clear_after(frames, edit values)
  add_up_steps(@follows_steps, proof_only(runs), edit values)
  travel = vector_of(lane => if @follows_steps[lane] != 0 { values[7][lane] } else { 0 })
  bases = plus_earlier_runs(@bases, travel)
  prove every lane in 0..lanes { runs[lane].has_base(0, bases[lane]) } by {
    bases_add_up(old self, rows, half * lanes, travel, lane)
  }

  spec offsets = values
  for i in 0..run {
    for lane in 0..lanes { values[i][lane] +%= bases[lane] }
  }

  prove every i in 0..run {
    every lane in 0..lanes { values[i][lane] == offsets[i][lane] +% bases[lane] }
  }

  prove every channel in 0..rows.size {
    every frame in 0..min(lanes, rows[channel].residuals.size - half * lanes) {
      is_restored(value_in(values, channel, frame), rows[channel], half * lanes + frame)
    }
  } by {
    spec lane = frame / run * run + channel
    value_is_restored(runs[lane], frame % run, offsets[frame % run][lane], bases[lane])
  }

  @sums = last_run(sums)
  @bases = last_run(vector_of(lane => bases[lane] +% travel[lane]))
  prove every lane in 0..lanes {
    lane % run >= rows.size or @lane(lane).is_at(rows[lane % run], (half + 1) * lanes)
  } by {
    spec end = 3 * run + lane % run
    run_ends(runs[end], sums[end], bases[end], travel[end])
  }

  values
}

// Keeps the first few frames of a transposed tile. Past the end of a recording, leftover residuals
// or a trend that carried on would overflow.
inline fn clear_after(frames: i16, edit tile: Tile) {
  claim every i in 0..run {
    every lane in 0..lanes {
      tile[i][lane] == if lane / run * run + i < frames { old tile[i][lane] } else { 0 }
    }
  }

  if frames >= lanes { return }
  for i in 0..run {
    for lane in 0..lanes {
      tile[i][lane] = if i16(lane / run * run + i) < frames { tile[i][lane] } else { 0 }
    }
  }
}

inline fn run_totals(residuals: Tile, runs: ProofOnly<List<Run>>) -> Vector {
  proved require are_runs_of(runs, residuals)

  claim every lane in 0..lanes { runs[lane].has_total(run, result[lane]) }

  var totals = residuals[0]
  for i in 1..run {
    for lane in 0..lanes { totals[lane] +%= residuals[i][lane] }
  }

  totals
}

// How far each value is from its base.
inline fn predict_runs(
  residuals: Tile,
  shifts: Vector,
  runs: ProofOnly<List<Run>>,
  edit sums: Vector,
) -> Tile {
  proved require are_runs_of(runs, residuals)
  proved require every lane in 0..lanes {
    runs[lane].has_sum(0, sums[lane]) and shifts[lane] == runs[lane].state.shift
  }

  claim every lane in 0..lanes { runs[lane].has_sum(run, sums[lane]) }
  claim every i in 0..run {
    every lane in 0..lanes { runs[lane].has_offset(i, i, result[i][lane]) }
  }

  var values = [[i16(0); lanes]; run]
  for i in 0..run {
    prove every lane in 0..lanes {
      runs[lane].has_offset(i, i, (sums[lane] >> Int(shifts[lane] & 15)) +% residuals[i][lane])
        and runs[lane].has_sum(i + 1, sums[lane] +% residuals[i][lane])
    } by {
      step_is_exact(runs[lane], i, sums[lane], residuals[i][lane])
    }

    for lane in 0..lanes {
      values[i][lane] = (sums[lane] >> Int(shifts[lane] & 15)) +% residuals[i][lane]
    }

    for lane in 0..lanes { sums[lane] +%= residuals[i][lane] }
  }

  values
}

// Makes each value's distance from its own base into one from the first base of its run.
inline fn add_up_steps(follows_steps: Vector, runs: ProofOnly<List<Run>>, edit values: Tile) {
  proved require runs.size == lanes
    and every lane in 0..lanes { follows_steps[lane] == runs[lane].state.follows_steps }
  proved require every i in 0..run {
    every lane in 0..lanes { runs[lane].has_offset(i, i, values[i][lane]) }
  }

  claim every i in 0..run {
    every lane in 0..lanes { runs[lane].has_offset(i, 0, values[i][lane]) }
  }

  for i in 1..run {
    invariant every other in 0..run {
      every lane in 0..lanes {
        runs[lane].has_offset(other, if other < i { 0 } else { other }, values[other][lane])
      }
    }

    earlier = vector_of(lane => values[i - 1][lane])
    for lane in 0..lanes {
      value = values[i][lane]
      values[i][lane] = if follows_steps[lane] != 0 { value +% earlier[lane] } else { value }
    }
  }
}

inline fn plus_earlier_runs(start: Vector, totals: Vector) -> Vector {
  claim every lane in 0..lanes {
    result[lane] == i16.wrap(start[lane] + earlier_runs(totals, lane))
  }

  (one, two, three) = (moved_on(totals, 1), moved_on(totals, 2), moved_on(totals, 3))
  vector_of(lane => start[lane] +% (one[lane] +% two[lane] +% three[lane]))
}

// Moves each run to a later one, and brings in zeros.
inline fn moved_on(vector: Vector, runs: Int) -> Vector {
  require 1 <= runs <= 3

  claim every lane in 0..lanes {
    result[lane] == if lane >= runs * run { vector[lane - runs * run] } else { 0 }
  }

  vector_of(lane => if lane >= runs * run { vector[lane - runs * run] } else { 0 })
}

inline fn last_run(vector: Vector) -> Vector {
  claim every lane in 0..lanes { result[lane] == vector[3 * run + lane % run] }

  vector_of(lane => vector[3 * run + lane % run])
}
