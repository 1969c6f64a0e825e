// Proves that the blocks which are written for some readings stand for those, and for no others.

import ../model { Rotation, separated }
import ../rows { block_frames, history, max_magnitude }
import ./blocks { blocks_bytes, first_values_bytes, frames_bytes, rows_bytes }
import ./decoding { Blocks, Rows, coded_at, row_has_its_motions }
import ./encoding { best_residuals, row_bytes, row_can_be_coded }
import ./reading { codes_read_back }
import ./sources { Source, blocks_for, frames_in, motion_is_bounded, window_is_bounded }
import ./windows { Window, prediction_is_reversible }

// What a decoder finds in a recording that has some frames.
pub spec fn blocks_of(source: Source) -> Blocks {
  Blocks {
    input: rows_from(source, 0),
    first_values: first_values_of(source),
    frames: source.frames(),
  }
}

pub spec fn first_values_of(source: Source) -> [Int] {
  opaque

  claim result.size == source.sensor.channels
  claim every channel in 0..result.size { result[channel] == source.motion(channel, 0) }

  range_list(0, source.sensor.channels).map(channel => source.motion(channel, 0))
}

// The rows of this block and all the later ones. Each takes at least a byte.
pub spec fn rows_from(source: Source, block: Int) -> [u8] {
  claim result.size >= (blocks_for(source.frames()) - block) * source.sensor.channels
  decreases blocks_for(source.frames()) - block

  if block >= blocks_for(source.frames()) { return [] }
  rows_bytes(source, block, source.sensor.channels) + rows_from(source, block + 1)
}

pub proof fn blocks_read_back(source: Source) {
  require source.is_valid(), source.frames() > 0

  spec (found, channels) = (blocks_of(source), source.sensor.channels)

  claim frames_bytes(source) == first_values_bytes(source, channels) + found.input
  claim found.stand_for(source)

  spec count = blocks_for(source.frames())
  prove every block in 1..count + 1 {
    blocks_bytes(source, 0, block) + rows_from(source, block)
      == first_values_bytes(source, channels) + found.input
  }

  block_is_found(source, count)
  prove every block in 0..count {
    every channel in 0..channels { found.rows(block).is_valid(channel) }
  } by {
    row_is_found(source, channel, block)
  }

  prove every channel in 0..channels { found.first_values[channel].abs() <= max_magnitude } by {
    motion_is_bounded(source, channel, 0)
  }

  prove every frame in 0..source.frames() {
    every channel in 0..channels {
      found.motion(channel, frame) == source.motion(channel, frame)
    }
  } by {
    row_is_found(source, channel, frame / block_frames)
  }
}

proof fn row_reads_back(window: Window, rows: Rows, row: Int) {
  spec at = rows.start_of(row)

  require window.is_within(max_magnitude), window.values.size == rows.count, row >= 0
  require 0 <= at <= rows.input.size, row_bytes(window).is_prefix_of(rows.input[at..])

  claim rows.start_of(row + 1) == at + row_bytes(window).size and has_row(rows, row, window)

  row_can_be_coded(window)
  codes_read_back(best_residuals(window), coded_at(rows.input, at, rows.count))
}

spec fn has_row(rows: Rows, row: Int, window: Window) -> Bool {
  rows.is_valid(row)
    and rows.predictor(row) == window.best()
    and rows.residuals(row) == best_residuals(window)
}

proof fn rows_read_back(source: Source, block: Int, rows: Rows, count: Int) {
  require source.is_valid(), rows.count == frames_in(block, source.frames()), count >= 0
  require 0 <= rows.start <= rows.input.size,
    rows_bytes(source, block, count).is_prefix_of(rows.input[rows.start..])

  claim rows.start_of(count) == rows.start + rows_bytes(source, block, count).size
  claim count == 0 or has_row(rows, count - 1, source.window(count - 1, block))
  decreases count

  if count == 0 { return }
  rows_read_back(source, block, rows, count - 1)
  window_is_bounded(source, count - 1, block)
  row_reads_back(source.window(count - 1, block), rows, count - 1)
}

proof fn block_is_found(source: Source, block: Int) {
  require source.is_valid(), 0 <= block <= blocks_for(source.frames())

  spec found = blocks_of(source)

  claim found.start_of(block) <= found.input.size
    and found.input[found.start_of(block)..] == rows_from(source, block)

  decreases block

  if block == 0 { return }
  block_is_found(source, block - 1)
  rows_read_back(source, block - 1, found.rows(block - 1), source.sensor.channels)
}

proof fn row_is_found(source: Source, channel: Int, block: Int) {
  require source.is_valid(),
    0 <= channel < source.sensor.channels,
    0 <= block < blocks_for(source.frames())

  spec (found, first) = (blocks_of(source), block * block_frames)

  claim found.rows(block).is_valid(channel)
  claim every frame in first..first + frames_in(block, source.frames()) {
    found.motion(channel, frame) == source.motion(channel, frame)
  }

  decreases block

  spec window = source.window(channel, block)
  block_is_found(source, block)
  rows_are_a_prefix(source, block, channel + 1, source.sensor.channels)
  rows_read_back(source, block, found.rows(block), channel + 1)
  if block > 0 { row_is_found(source, channel, block - 1) }
  row_has_its_motions(found, channel, block)
  prove every frame in first - history..first {
    found.motion(channel, frame) == source.motion(channel, frame)
  }

  prove found.row(channel, block) == window.predicted(window.best())
  prediction_is_reversible(window, window.best())
}

proof fn rows_are_a_prefix(source: Source, block: Int, count: Int, more: Int) {
  require 0 <= count <= more

  claim rows_bytes(source, block, count).is_prefix_of(rows_bytes(source, block, more))
  decreases more

  if count < more { rows_are_a_prefix(source, block, count, more - 1) }
}

pub proof fn readings_are_unique(found: Blocks, one: Source, other: Source) {
  require found.stand_for(one),
    found.stand_for(other),
    one.sensor == other.sensor,
    one.rotations == other.rotations

  claim one.readings == other.readings

  spec channels = one.sensor.channels
  prove every at in 0..one.readings.size { one.readings[at] == other.readings[at] } by {
    spec (frame, own) = (at / channels, at % channels)
    spec (a, b) =
      (separated(one.joints(frame), one.rotations), separated(other.joints(frame), one.rotations))
    prove every channel in 0..channels { a[channel] == b[channel] } by {
      prove found.motion(channel, frame) == one.motion(channel, frame)
        and found.motion(channel, frame) == other.motion(channel, frame)
    }

    rotations_lose_nothing(one.joints(frame), other.joints(frame), one.rotations)
    prove one.joints(frame)[own] == other.joints(frame)[own]
  }
}

proof fn rotations_lose_nothing(one: [Int], other: [Int], rotations: [Rotation]) {
  require separated(one, rotations) == separated(other, rotations)

  claim one == other
  decreases rotations.size

  if rotations.size == 0 { return }
  spec (last, earlier) = (rotations[rotations.size - 1], rotations[..rotations.size - 1])
  rotations_lose_nothing(one, other, earlier)
}
