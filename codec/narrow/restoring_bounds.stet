// Proves that restoring gives the values of unlimited integers, a lane at a time. None of this
// runs.

part of restoring

// One value of a transposed tile.
pub spec fn value_in(tile: Tile, channel: Int, frame: Int) -> i16 {
  require 0 <= channel < run, 0 <= frame < lanes

  tile[frame % run][frame / run * run + channel]
}

pub spec fn history_in(tile: Tile, channel: Int) -> [Int] {
  opaque

  require 0 <= channel < run

  claim result.size == history
  claim every at in 0..history { result[at] == value_in(tile, channel, lanes - history + at) }

  range_list(0, history).map(at => Int(value_in(tile, channel, lanes - history + at)))
}

// After a value that's within `narrow_limit`, the next is exact if it's within that too, or even
// if it only seems to be. No step is large enough to wrap around to such a value.
pub spec fn is_restored(value: Int, row: Predicted, frame: Int) -> Bool {
  opaque
  if is_narrow(row.value(frame - 1)) and (is_narrow(value) or is_narrow(row.value(frame))) {
    value == row.value(frame)
  }
}

// One lane of a State.
data Lane { follows_steps: i16, shift: i16, sum: i16, base: i16 }

spec fn State.lane(self, lane: Int) -> Lane {
  require 0 <= lane < lanes

  Lane {
    follows_steps: @follows_steps[lane],
    shift: @shifts[lane],
    sum: @sums[lane],
    base: @bases[lane],
  }
}

spec fn Lane.has(self, predictor: Predictor) -> Bool {
  (@follows_steps != 0) == predictor.follows_steps
    and @shift == predictor.shift
    and (predictor.follows_steps or -narrow_limit - 1 <= @base <= narrow_limit)
}

// The part of the predictor's sum that its base stands for.
spec fn Lane.set_aside(self, predictor: Predictor) -> Int {
  if predictor.follows_steps { 0 } else { times_window(@base, predictor) }
}

spec fn Lane.starts(self, predictor: Predictor, before: [Int]) -> Bool {
  @has(predictor)
    and @sum + @set_aside(predictor) == first_sum(before, predictor)
    and if predictor.follows_steps { @base == item(before, history - 1) }
}

spec fn starts_from(lane: Lane, predictor: u8, before: [Int]) -> Bool {
  if predictor < predictor_count and are_within(before, narrow_limit) and is_narrow(lane.sum) {
    lane.starts(Predictor.all[predictor], before)
  }
}

// Whether this is the exact state after some frames, of a row that started with room.
spec fn Lane.is_at(self, row: Predicted, frames: Int) -> Bool {
  if frames > row.residuals.size { return true }
  @has(row.predictor)
    and is_narrow(row.sum(0) - @set_aside(row.predictor))
    and @sum + @set_aside(row.predictor) == row.sum(frames)
    and if row.predictor.follows_steps { @base == i16.wrap(row.value(frames - 1)) }
}

spec fn State.is_at(self, rows: [Predicted], frames: Int) -> Bool {
  every lane in 0..lanes {
    @lane(lane) == @lane(lane % run)
      and (lane % run >= rows.size or @lane(lane).is_at(rows[lane % run], frames))
  }
}

pub spec fn is_ready(state: State, group: ResidualGroup, rows: [Predicted], frames: Int) -> Bool {
  rows.size <= run
    and state.is_at(rows, frames)
    and every channel in 0..rows.size { group.has_residuals(channel, rows[channel].residuals) }
}

pub spec fn State.starts_after(self, group: ResidualGroup, before: Tile) -> Bool {
  every lane in 0..lanes {
    @lane(lane) == @lane(lane % run)
      and starts_from(@lane(lane), group.predictors[lane % run], history_in(before, lane % run))
  }
}

pub proof fn start_is_ready(state: State, group: ResidualGroup, before: Tile, rows: [Predicted]) {
  require state.starts_after(group, before), every lane in 0..lanes { is_narrow(state.sums[lane]) }
  require rows.size <= run,
    every channel in 0..rows.size {
      row = rows[channel]
      row.before == history_in(before, channel)
        and are_within(row.before, narrow_limit)
        and group.predictors[channel] == Int(row.predictor)
        and group.has_residuals(channel, row.residuals)
    }

  claim is_ready(state, group, rows, 0)
}

// The sixteenths and the remainders of the last few values, taken in pairs.
spec fn split_total(before: [Int], count: Int) -> (Int, Int) {
  if count <= 0 { return (0, 0) }
  pair = item(before, history - count) + item(before, history - count + 1)
  (sixteenths, remainders) = split_total(before, count - 2)
  (sixteenths + (pair >> 4), remainders + pair.floor_mod(16))
}

proof fn split_total_is_exact(before: [Int], pairs: Int) {
  require are_within(before, narrow_limit), 0 <= pairs <= 8

  spec sixteenths = split_total(before, 2 * pairs).0
  spec remainders = split_total(before, 2 * pairs).1

  claim 16 * sixteenths + remainders == total_of_last(before, 2 * pairs)
  claim -2048 * pairs <= sixteenths <= 2047 * pairs

  decreases pairs

  if pairs > 0 { split_total_is_exact(before, pairs - 1) }
}

spec fn are_parts_of(
  before: [Int],
  predictor: Predictor,
  steps: Int,
  sixteenths: Int,
  remainders: Int,
) -> Bool {
  opaque
  size = 1 << Int(predictor.shift)
  if predictor.follows_steps {
    return steps == item(before, history - 1) - item(before, history - 1 - size)
  }

  sixteenths == split_total(before, size).0 and remainders == split_total(before, size).1
}

proof fn start_is_exact(
  before: [Int],
  predictor: Predictor,
  steps: i16,
  sixteenths: i16,
  remainders: i16,
) {
  require before.size == history, are_within(before, narrow_limit)
  require are_parts_of(before, predictor, steps, sixteenths, remainders)

  spec shift = i16(predictor.shift)
  spec sum = rounded(if predictor.follows_steps { steps } else { remainders }, shift)
  spec base = if predictor.follows_steps { 0 } else { average_of(sixteenths, shift) }

  claim -narrow_limit - 1 <= base <= narrow_limit
  claim if is_narrow(sum) {
    sum + times_window(base, predictor) == first_sum(before, predictor)
  }

  split_total_is_exact(before, (1 << Int(predictor.shift)) / 2)
}

// The eight frames of a row that one lane restores, from `start`. The row has `left` frames from
// there on, and `state` is at its frame `first`.
spec data Run { row: Predicted, state: Lane, first: Int, start: Int, left: Int }

spec fn run_of(state: State, rows: [Predicted], first: Int, lane: Int) -> Run {
  require 0 <= lane < lanes

  start = first + lane / run * run
  row = rows.get(lane % run) else Predicted { before: [], predictor: :level_1, residuals: [] }
  left = if lane % run < rows.size { row.residuals.size - start } else { -1 }
  Run { row, state: state.lane(lane % run), first, start, left }
}

spec fn runs_of(state: State, rows: [Predicted], first: Int) -> [Run] {
  opaque

  claim result.size == lanes
    and every lane in 0..lanes { result[lane] == run_of(state, rows, first, lane) }

  range_list(0, lanes).map(lane => run_of(state, rows, first, lane.clamp(0, lanes - 1)))
}

spec fn Run.is_ready(self) -> Bool {
  opaque
  @left < 0
    or (0 <= @first <= @start
      and @start + @left == @row.residuals.size
      and @state.is_at(@row, @first)
      and have_small_totals(@row.residuals))
}

spec fn Run.has_residual(self, i: Int, residual: i16) -> Bool {
  i >= @left or residual == item(@row.residuals, @start + i)
}

spec fn are_runs_of(runs: [Run], residuals: Tile) -> Bool {
  runs.size == lanes and every lane in 0..lanes {
    runs[lane].is_ready() and every i in 0..run { runs[lane].has_residual(i, residuals[i][lane]) }
  }
}

spec fn Run.has_total(self, i: Int, sum: i16) -> Bool {
  i > @left or sum == i16.wrap(total(@row.residuals, @start + i) - total(@row.residuals, @start))
}

spec fn Run.has_sum(self, i: Int, sum: i16) -> Bool {
  opaque
  i > @left or sum + @state.set_aside(@row.predictor) == @row.sum(@start + i)
}

spec fn Run.base(self, i: Int) -> Int {
  if @state.follows_steps != 0 { @row.value(@start + i - 1) } else { @state.base }
}

spec fn Run.has_base(self, i: Int, base: i16) -> Bool { i > @left or base == i16.wrap(@base(i)) }

spec fn Run.has_travel(self, travel: i16) -> Bool {
  run > @left or travel == i16.wrap(@base(run) - @base(0))
}

// Whether this is how far value `i` is from the base of value `from`.
spec fn Run.has_offset(self, i: Int, from: Int, offset: i16) -> Bool {
  i >= @left or offset == i16.wrap(@row.value(@start + i) - @base(from))
}

proof fn runs_are_ready(
  state: State,
  group: ResidualGroup,
  rows: [Predicted],
  half: Int,
  residuals: Tile,
) {
  require 0 <= half < 2, is_ready(state, group, rows, half * lanes)
  require every i in 0..run {
    every lane in 0..lanes {
      residuals[i][lane] == group.halves[half][lane % run][lane / run * run + i]
    }
  }

  spec runs = runs_of(state, rows, half * lanes)

  claim are_runs_of(runs, residuals)
}

// The total of the same lane in each earlier run.
spec fn earlier_runs(vector: Vector, lane: Int) -> Int {
  require lane < lanes

  if lane < run { 0 } else { earlier_runs(vector, lane - run) + vector[lane - run] }
}

proof fn sums_add_up(state: State, rows: [Predicted], first: Int, totals: Vector, lane: Int) {
  spec runs = runs_of(state, rows, first)

  require 0 <= lane < lanes, state.is_at(rows, first)
  require every other in 0..lanes {
    runs[other].is_ready() and runs[other].has_total(run, totals[other])
  }

  claim runs[lane].has_sum(0, i16.wrap(state.sums[lane] + earlier_runs(totals, lane)))

  decreases lane

  if lane < run or runs[lane].left < 0 { return }
  sums_add_up(state, rows, first, totals, lane - run)
}

proof fn bases_add_up(state: State, rows: [Predicted], first: Int, travel: Vector, lane: Int) {
  spec runs = runs_of(state, rows, first)

  require 0 <= lane < lanes, state.is_at(rows, first)
  require every other in 0..lanes { runs[other].has_travel(travel[other]) }

  claim runs[lane].has_base(0, i16.wrap(state.bases[lane] + earlier_runs(travel, lane)))

  decreases lane

  if lane < run or runs[lane].left < 0 { return }
  bases_add_up(state, rows, first, travel, lane - run)
}

proof fn step_is_exact(own: Run, i: Int, sum: i16, residual: i16) {
  require own.is_ready(), i >= 0, own.has_sum(i, sum), own.has_residual(i, residual)

  claim own.has_offset(i, i, (sum >> Int(own.state.shift & 15)) +% residual)
  claim own.has_sum(i + 1, sum +% residual)

  if i >= own.left { return }
}

proof fn value_is_restored(own: Run, i: Int, offset: i16, base: i16) {
  require own.is_ready(), 0 <= i < own.left, own.has_offset(i, 0, offset), own.has_base(0, base)

  spec (row, frame) = (own.row, own.start + i)

  claim is_restored(offset +% base, row, frame)

  prove is_narrow(total(row.residuals, frame)) and is_narrow(total(row.residuals, frame + 1))

  // So a value is within three times `narrow_limit`. To wrap around into range, it would need
  // more.
  prove (row.value(frame) - own.base(i)).abs() <= 2 * narrow_limit
}

proof fn run_ends(own: Run, sum: i16, base: i16, travel: i16) {
  require own.is_ready(), own.has_sum(run, sum), own.has_base(0, base), own.has_travel(travel)

  claim own.left < run
    or Lane { ..own.state, sum, base: base +% travel }.is_at(own.row, own.start + run)
}
