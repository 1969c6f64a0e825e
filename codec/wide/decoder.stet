// Decodes a recording's blocks in 32 bits, one at a time.

import ../damage { Damaged }
import ../exact/decoding { Blocks, Rows, row_has_its_motions }
import ../exact/sources { Source, frames_in, motion_is_bounded, source_of }
import ../exact/windows { Predicted, are_within }
import ../model { Model, combine, separated }
import ../prediction { history_of }
import ../rice
import ../row_header { parse_row_header }
import ../rows { FrameCount, Row, block_frames, frame_of, history, max_magnitude, numbers }
import ../sensor { are_valid }

// Returns the readings in any recording's blocks, given each channel's first value.
pub fn decode(input: [u8], model: Model, first_values: [i32], frames: Size) -> List<i32> {
  require first_values.size == model.sensor.channels, frames <= 1 << 55

  spec found = Blocks { input, first_values: numbers(first_values), frames }

  claim every exact: List<i32> {
    if found.stand_for(source_of(model, exact)) { succeeds and result == exact }
  }

  claim if succeeds {
    are_valid(model.sensor, result) and result.size == frames * model.sensor.channels
  }

  claim never panics
  claim terminates

  sensor = model.sensor
  var at: Size = 0, motions = first_values.map(value => [value; block_frames])
  var readings = List<i32>(), joints = sensor.empty_block()
  var buffer = List.filled(block_frames * sensor.channels, i32(0))
  readings.reserve_exact(frames * sensor.channels)
  for index in 0..frames.ceil_div(block_frames) {
    invariant readings.size == min(index * block_frames, frames) * sensor.channels
    invariant every exact: List<i32> {
      if found.stand_for(source_of(model, exact)) { readings.is_prefix_of(exact) }
    }

    count = min(block_frames, frames - index * block_frames)
    at = read_block(input, at, count, proof_only(found), proof_only(index), edit motions)
      else fail Damaged.malformed

    edit decoded = buffer[..count * sensor.channels]
    store_readings(model, motions, proof_only(found), proof_only(index), edit joints, edit decoded)
    if not sensor.covers(decoded) { fail Damaged.malformed }
    readings.extend(decoded)
  }

  if at != input.size { fail Damaged.malformed }
  readings
}

// Whether nothing in the blocks is too large for 32 bits.
spec fn is_bounded(found: Blocks) -> Bool {
  opaque
  every frame in -history..found.frames {
    every channel in 0..found.channels() { found.motion(channel, frame).abs() <= max_magnitude }
  }
}

// Whether the rows from `start` up to `end` have one block's motions, if those are all bounded.
spec fn has_restored(block: [Row], found: Blocks, index: Int, start: Int, end: Int) -> Bool {
  0 <= start
    and end <= block.size
    and if is_bounded(found) {
      every channel in start..end {
        every frame in 0..frames_in(index, found.frames) {
          block[channel][frame] == found.motion(channel, index * block_frames + frame)
        }
      }
    }
}

// Replaces a block of motions with the next one, and returns where that ends.
fn read_block(
  input: [u8],
  start: Size,
  count: FrameCount,
  found: ProofOnly<Blocks>,
  index: ProofOnly<Int>,
  edit block: [Row],
) -> Size? {
  proved require index >= 0
    and count == frames_in(index, found.frames)
    and found.rows(index) == Rows { input, start, count }
  proved require block.size == found.channels()
    and has_restored(block, found, index - 1, 0, block.size)

  claim (result is not none) == found.are_valid(index, index + 1)
  claim if result is some(end) {
    end == found.start_of(index + 1) and has_restored(block, found, index, 0, block.size)
  }

  claim never panics
  claim terminates

  var at = start, residuals = [i32(0); block_frames]
  for channel in 0..block.size {
    invariant at == found.rows(index).start_of(channel)
    invariant has_restored(block, found, index, 0, channel)
      and has_restored(block, found, index - 1, channel, block.size)

    (predictor, coding) = parse_row_header(try input.get(at))
    at += 1 + try rice.read(input[at + 1..], count, coding, edit residuals)

    spec row = found.row(channel, index)
    proof row_has_its_motions(found, channel, index)
    prove if is_bounded(found) {
      row == Predicted {
        before: history_of(block[channel]),
        predictor,
        residuals: numbers(residuals[..count]),
      }
        and are_within(row.before, max_magnitude)
        and are_within(row.values(), max_magnitude)
    }

    prediction.restore(edit block[channel], predictor, residuals, count)
  }

  at
}

// Turns a block of motions into readings. `joints` is scratch space.
fn store_readings(
  model: Model,
  motions: [Row],
  found: ProofOnly<Blocks>,
  index: ProofOnly<Int>,
  edit joints: [Row],
  edit readings: [i32],
) {
  spec count = frames_in(index, found.frames)
  spec channels = model.sensor.channels

  proved require motions.size == channels
    and joints.size == channels
    and readings.size == count * channels
  proved require index >= 0 and count > 0 and has_restored(motions, found, index, 0, channels)

  claim every exact: List<i32> {
    if found.stand_for(source_of(model, exact)) {
      is_block_of(readings, source_of(model, exact), index)
    }
  }

  claim never panics
  claim terminates

  joints.copy_from(motions)
  combine(model, edit joints)
  model.sensor.store_block(joints, edit readings)
  prove every exact: List<i32> {
    if found.stand_for(source_of(model, exact)) {
      is_block_of(readings, source_of(model, exact), index)
    }
  } by {
    spec (source, first) = (source_of(model, exact), index * block_frames)
    real_motions_are_bounded(found, source)
    prove every frame in 0..count {
      frame_of(motions, frame) == separated(source.joints(first + frame), model.rotations)
    } by {
      prove every channel in 0..channels {
        frame_of(motions, frame)[channel] == source.motion(channel, first + frame)
      }
    }

    joints_become_readings(source, index, joints, readings)
  }
}

spec fn is_block_of(readings: [i32], source: Source, index: Int) -> Bool {
  start = index * block_frames * source.sensor.channels
  0 <= start <= source.readings.size and readings.is_prefix_of(source.readings[start..])
}

proof fn real_motions_are_bounded(found: Blocks, source: Source) {
  require found.stand_for(source)

  claim is_bounded(found)

  prove every frame in -history..found.frames {
    every channel in 0..found.channels() { found.motion(channel, frame).abs() <= max_magnitude }
  } by {
    motion_is_bounded(source, channel, frame)
  }
}

proof fn joints_become_readings(source: Source, index: Int, joints: [Row], readings: [i32]) {
  spec (count, first, channels) =
    (frames_in(index, source.frames()), index * block_frames, source.sensor.channels)

  require index >= 0,
    count > 0,
    readings.size == count * channels,
    source.sensor.has_stored(joints, readings, count)
  require every frame in 0..count { frame_of(joints, frame) == source.joints(first + frame) }

  claim is_block_of(readings, source, index)

  prove every at in 0..readings.size { readings[at] == source.readings[first * channels + at] } by {
    prove frame_of(joints, at / channels)[at % channels]
      == source.joints(first + at / channels)[at % channels]
  }
}
