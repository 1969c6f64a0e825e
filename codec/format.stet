// Writes and reads a whole recording. Numbers of several bytes are little-endian.
//
//   4 bytes   "HMT1"
//   1 byte    the number of channels
//   8 bytes   the lowest and the highest reading that the sensor can give, each signed
//   2 bytes   the number of rotations
//   3 bytes   for each rotation: its two channels and its signed angle
//   LEB128    the number of frames
//   LEB128    for each channel, if there are any frames: its first value after rotation, zigzagged
//   blocks    of 64 frames, apart from the last. Each has a row for each channel
//   4 bytes   the CRC-32 of all the rest
//
// A row is one byte and then its residuals, as rice.stet describes. That byte's top three bits name
// the predictor. The other five are how many low bits the codes have, or 31 if they're all zero.
// The first block is predicted as if each channel had always had its first value.

import crc
import cursor { Cursor }
import leb128

import ./exact/blocks as written { blocks_bytes, first_values_bytes, frames_bytes, rows_bytes }
import ./exact/costs { blocks_cost, channel_cost, first_value_cost }
import ./exact/sources {
  Source, blocks_for, frames_in, motion_is_bounded, source_of, window_is_bounded,
}
import ./exact/decoding { Blocks, Rows, coded_at, row_has_its_motions }
import ./exact/encoding { max_row_cost, row_bytes, row_can_be_coded, row_cost }
import ./exact/codes { code_of }
import ./exact/windows { Predicted, Window, are_within }
import ./lifting { Angle }
import ./model { Model, Rotation, combine, separate, separated }
import ./narrow/decoder
import ./narrow/encoder
import ./narrow/rotations { fit_16_bits }
import ./prediction { Predictor, history_of, window_of }
import ./rice { Coding }
import ./rows { FrameCount, Row, block_frames, frame_of, history, max_magnitude, numbers }
import ./sensor { InvalidReadings, Sensor, are_valid, is_centered }

const magic = "HMT1"
pub const checksum_size = 4
pub const all_zero_mark = 31

// The bytes that it takes to describe one rotation.
pub const rotation_size = 3

pub data Recording { model: Model, readings: List<i32> }

// A recording that's `malformed` has the right checksum, but can't have come from `encode`.
pub type Damaged = unknown_format | wrong_checksum | malformed

Damaged is Shown {
  fn text(self) -> Text {
    match self {
      :unknown_format => "this isn't a hand motion recording in a known format"
      :wrong_checksum => "the recording is damaged or incomplete"
      :malformed => "the recording's contents are impossible"
    }
  }
}

pub fn encode(model: Model, readings: [i32]) -> List<u8> fails InvalidReadings {
  sensor = model.sensor
  sensor.validate(readings)
  var output = copy magic.bytes
  write_model(model, edit output)
  leb128.put(edit output, u64(readings.size / sensor.channels))

  // The narrow code takes as long for one block as for four.
  if readings.size > block_frames * sensor.channels and fit_16_bits(sensor, model.rotations) {
    encoder.encode(model, readings, edit output)
  } else {
    write_blocks(model, readings, edit output)
  }

  output.put_le32(crc.crc32(0, output))
  output
}

// Writes the first values and the blocks of any valid readings, in 32 bits.
pub fn write_blocks(model: Model, readings: [i32], edit output: List<u8>) {
  proved require are_valid(model.sensor, readings)

  spec source = source_of(model, readings)

  claim output == old output + frames_bytes(source)
  claim never panics

  sensor = model.sensor
  var block = sensor.empty_block(), before = sensor.empty_block()
  frames = readings.size / sensor.channels
  for index in 0..frames.ceil_div(block_frames) {
    invariant block.size == sensor.channels and before.size == sensor.channels
    invariant output == old output + blocks_bytes(source, 0, index)
    invariant index == 0 or holds_block(before, source, index - 1)

    count = min(block_frames, frames - index * block_frames)
    load_motions(model, readings, index, count, edit block)
    if index == 0 {
      start_recording(block, proof_only(source), edit before, edit output)
    }

    spec start = output
    for channel, row in block {
      invariant output == start + rows_bytes(source, index, channel)

      prove window_of(before[channel], row, count) == source.window(channel, index)
      proof window_is_bounded(source, channel, index)
      write_row(before[channel], row, count, edit output)
    }

    swap(edit block, edit before)
  }
}

// Whether the rows have exactly the motions in one of a recording's blocks.
spec fn holds_block(block: [Row], source: Source, index: Int) -> Bool {
  every channel in 0..block.size {
    every frame in 0..frames_in(index, source.frames()) {
      block[channel][frame] == source.motion(channel, index * block_frames + frame)
    }
  }
}

fn load_motions(model: Model, readings: [i32], index: Size, count: FrameCount, edit block: [Row]) {
  spec source = source_of(model, readings)

  require block.size == model.sensor.channels
  proved require source.is_valid() and count == frames_in(index, source.frames())

  claim holds_block(block, source, index)
  claim never panics

  first = index * block_frames
  model.sensor.load_block(model.sensor.some_frames(readings, first, count), edit block)
  prove every frame in 0..count { frame_of(block, frame) == source.joints(first + frame) }
  separate(model, edit block)
  prove every channel in 0..block.size {
    every frame in 0..count {
      block[channel][frame] == source.motion(channel, first + frame)
    }
  } by {
    prove frame_of(block, frame)[channel] == source.motion(channel, first + frame)
  }
}

// Writes the first values, and makes them the history of the first block.
fn start_recording(
  block: [Row],
  source: ProofOnly<Source>,
  edit before: [Row],
  edit output: List<u8>,
) {
  require before.size == block.size
  proved require source.frames() > 0 and holds_block(block, source, 0)

  claim output == old output + first_values_bytes(source, block.size)
    and holds_block(before, source, -1)
  claim never panics

  for channel, row in block {
    invariant output == old output + first_values_bytes(source, channel)
    invariant holds_block(before[..channel], source, -1)

    write_first_value(row[0], edit output)
    before[channel].fill(row[0])
  }
}

pub fn write_first_value(value: i32, edit output: List<u8>) {
  claim output == old output + leb128.encoding(code_of(value))
  claim never panics

  leb128.put_zigzag(edit output, value)
}

pub fn decode(input: [u8]) -> Recording fails Damaged {
  if not input.starts_with(magic) { fail :unknown_format }
  end = input.size - checksum_size
  if end < magic.size or input.load_le32(end) != crc.crc32(0, input[..end]) { fail :wrong_checksum }

  read_recording(input[magic.size..end]) catch cursor.Error(_) { fail :malformed }
}

fn read_recording(contents: [u8]) -> Recording {
  var input = cursor.new(contents)
  model = read_model(edit input)
  readings = read_frames(edit input, model)
  if not input.is_at_end() { fail Damaged.malformed }
  Recording { model, readings }
}

fn write_model(model: Model, edit output: List<u8>) {
  output.push(u8(model.sensor.channels))
  output.put_le32(u32.wrap(model.sensor.low))
  output.put_le32(u32.wrap(model.sensor.high))
  output.put_le16(u16(model.rotations.size))
  for rotation in model.rotations {
    output.extend([rotation.first, rotation.second, u8.wrap(rotation.angle)])
  }
}

fn read_model(edit input: Cursor) -> Model {
  channels = input.u8()
  low = i32.wrap(input.le32())
  high = i32.wrap(input.le32())
  sensor = Sensor(channels, low, high) catch _ { fail Damaged.malformed }

  var rotations = List<Rotation>()
  count = input.le16()
  rotations.reserve(min(count, input.remaining() / rotation_size))
  for _ in 0..count {
    first = input.u8()
    second = input.u8()
    angle = Angle.of(i8.wrap(input.u8())) else fail Damaged.malformed
    if first >= second { fail Damaged.malformed }
    rotations.push(Rotation { first, second, angle })
  }

  Model.from_rotations(sensor, rotations) else fail Damaged.malformed
}

fn read_frames(edit input: Cursor, model: Model) -> List<i32> {
  sensor = model.sensor
  frames = input.varint_size()
  if frames == 0 { return [] }

  // Every row takes a byte, so a short input can't ask for much memory.
  if frames.ceil_div(block_frames) * sensor.channels > input.remaining() { fail Damaged.malformed }

  var first_values = List.filled(sensor.channels, i32(0))
  for edit value in first_values {
    value = i32.of(input.zigzag_varint()) else fail Damaged.malformed
  }

  blocks = input.bytes(input.remaining())
  decoder.decode(blocks, model, first_values, frames)
    else read_blocks(blocks, model, first_values, frames)
}

// Decodes the blocks of any recording, in 32 bits.
pub fn read_blocks(input: [u8], model: Model, first_values: [i32], frames: Size) -> List<i32> {
  require first_values.size == model.sensor.channels, frames <= 1 << 55

  spec found = Blocks { input, first_values: numbers(first_values), frames }

  claim every exact: List<i32> {
    if found.stand_for(source_of(model, exact)) { succeeds and result == exact }
  }

  claim if succeeds { are_valid(model.sensor, result) }
  claim never panics
  claim terminates

  sensor = model.sensor
  var at: Size = 0, motions = first_values.map(value => [value; block_frames])
  var readings = List<i32>(), joints = sensor.empty_block()
  var buffer = List.filled(block_frames * sensor.channels, i32(0))
  readings.reserve(frames * sensor.channels)
  for index in 0..frames.ceil_div(block_frames) {
    invariant motions.size == sensor.channels and joints.size == sensor.channels
    invariant buffer.size == block_frames * sensor.channels
    invariant readings.size == min(index * block_frames, frames) * sensor.channels
    invariant every reading in readings { sensor.low <= reading <= sensor.high }
    invariant at == found.start_of(index)
      and has_restored(motions, found, index - 1, 0, motions.size)
    invariant every exact: List<i32> {
      if found.stand_for(source_of(model, exact)) { readings.is_prefix_of(exact) }
    }

    count = min(block_frames, frames - index * block_frames)
    at = read_block(input, at, count, proof_only(found), proof_only(index), edit motions)
      else fail Damaged.malformed

    edit decoded = buffer[..count * sensor.channels]
    store_readings(model, motions, proof_only(found), proof_only(index), edit joints, edit decoded)
    if not sensor.covers(decoded) { fail Damaged.malformed }
    readings.extend(decoded)
  }

  if at != input.size { fail Damaged.malformed }
  readings
}

// Whether nothing in the blocks is too large for 32 bits.
spec fn is_bounded(found: Blocks) -> Bool {
  opaque
  every frame in -history..found.frames {
    every channel in 0..found.channels() { found.motion(channel, frame).abs() <= max_magnitude }
  }
}

// Whether the rows from `start` up to `end` have one block's motions, if those are all bounded.
spec fn has_restored(block: [Row], found: Blocks, index: Int, start: Int, end: Int) -> Bool {
  0 <= start
    and end <= block.size
    and if is_bounded(found) {
      every channel in start..end {
        every frame in 0..frames_in(index, found.frames) {
          block[channel][frame] == found.motion(channel, index * block_frames + frame)
        }
      }
    }
}

// Replaces a block of motions with the next one, and returns where that ends.
fn read_block(
  input: [u8],
  start: Size,
  count: FrameCount,
  found: ProofOnly<Blocks>,
  index: ProofOnly<Int>,
  edit block: [Row],
) -> Size? {
  proved require index >= 0
    and count == frames_in(index, found.frames)
    and found.rows(index) == Rows { input, start, count }
  proved require block.size == found.channels()
    and has_restored(block, found, index - 1, 0, block.size)

  claim (result is not none) == found.are_valid(index, index + 1)
  claim if result is some(end) {
    end == found.start_of(index + 1) and has_restored(block, found, index, 0, block.size)
  }

  claim never panics
  claim terminates

  var at = start, residuals = [i32(0); block_frames]
  for channel in 0..block.size {
    invariant at == found.rows(index).start_of(channel)
    invariant every done in 0..channel { found.rows(index).is_valid(done) }
    invariant has_restored(block, found, index, 0, channel)
      and has_restored(block, found, index - 1, channel, block.size)

    prove found.rows(index).is_valid(channel)
      == (at < input.size and coded_at(input, at, count).is_valid())
    (predictor, coding) = parse_row_header(try input.get(at))
    at += 1 + try rice.read(input[at + 1..], count, coding, edit residuals)

    spec row = found.row(channel, index)
    proof row_has_its_motions(found, channel, index)
    prove if is_bounded(found) {
      row == Predicted {
        before: history_of(block[channel]),
        predictor,
        residuals: numbers(residuals[..count]),
      }
        and are_within(row.before, max_magnitude)
        and are_within(row.values(), max_magnitude)
    }

    prediction.restore(edit block[channel], predictor, residuals, count)
    prove if is_bounded(found) {
      every frame in 0..count { block[channel][frame] == row.values()[frame] }
    }
  }

  at
}

// Turns a block of motions into readings. `joints` is scratch space.
fn store_readings(
  model: Model,
  motions: [Row],
  found: ProofOnly<Blocks>,
  index: ProofOnly<Int>,
  edit joints: [Row],
  edit readings: [i32],
) {
  spec count = frames_in(index, found.frames)
  spec channels = model.sensor.channels

  proved require motions.size == channels
    and joints.size == channels
    and readings.size == count * channels
  proved require index >= 0 and count > 0 and has_restored(motions, found, index, 0, channels)

  claim every exact: List<i32> {
    if found.stand_for(source_of(model, exact)) {
      is_block_of(readings, source_of(model, exact), index)
    }
  }

  claim never panics
  claim terminates

  joints.copy_from(motions)
  combine(model, edit joints)
  model.sensor.store_block(joints, edit readings)
  prove every exact: List<i32> {
    if found.stand_for(source_of(model, exact)) {
      is_block_of(readings, source_of(model, exact), index)
    }
  } by {
    spec (source, first) = (source_of(model, exact), index * block_frames)
    real_motions_are_bounded(found, source)
    prove every frame in 0..count {
      frame_of(motions, frame) == separated(source.joints(first + frame), model.rotations)
    } by {
      prove every channel in 0..channels {
        frame_of(motions, frame)[channel] == source.motion(channel, first + frame)
      }
    }

    prove every frame in 0..count { frame_of(joints, frame) == source.joints(first + frame) }
    joints_become_readings(source, index, joints, readings)
  }
}

spec fn is_block_of(readings: [i32], source: Source, index: Int) -> Bool {
  start = index * block_frames * source.sensor.channels
  0 <= start <= source.readings.size and readings.is_prefix_of(source.readings[start..])
}

proof fn real_motions_are_bounded(found: Blocks, source: Source) {
  require found.stand_for(source)

  claim is_bounded(found)

  prove every frame in -history..found.frames {
    every channel in 0..found.channels() { found.motion(channel, frame).abs() <= max_magnitude }
  } by {
    motion_is_bounded(source, channel, frame)
  }
}

proof fn joints_become_readings(source: Source, index: Int, joints: [Row], readings: [i32]) {
  spec (count, first, channels) =
    (frames_in(index, source.frames()), index * block_frames, source.sensor.channels)

  require index >= 0,
    count > 0,
    readings.size == count * channels,
    source.sensor.has_stored(joints, readings, count)
  require every frame in 0..count { frame_of(joints, frame) == source.joints(first + frame) }

  claim is_block_of(readings, source, index)

  unfold source.frames()
  prove (first + count) * channels <= source.readings.size
  prove every at in 0..readings.size { readings[at] == source.readings[first * channels + at] } by {
    prove at / channels < count
    prove frame_of(joints, at / channels)[at % channels]
      == source.joints(first + at / channels)[at % channels]
  }
}

// The bytes that `encode` spends on one channel, given its row from each block.
pub fn channel_size(rows: [Row], frames: Size) -> Size {
  require rows.size == frames.ceil_div(block_frames), frames <= 1 << 48
  proved require every block in 0..rows.size {
    window_in(rows, frames, block).is_within(max_magnitude)
  }

  claim result
    == if frames == 0 {
      0
    } else {
      first_value_cost(rows[0][0]) + rows_cost(rows, frames, rows.size)
    }

  claim never panics

  if frames == 0 { return 0 }
  var size = first_value_size(rows[0][0]), before = [rows[0][0]; block_frames]
  for index, row in rows {
    invariant size == first_value_cost(rows[0][0]) + rows_cost(rows, frames, index)
    invariant size <= leb128.max_size + index * max_row_cost and before == row_before(rows, index)

    size += row_size(before, row, min(block_frames, frames - index * block_frames))
    before = row
  }

  size
}

spec fn row_before(rows: [Row], block: Int) -> Row {
  require rows.size > 0, 0 <= block <= rows.size

  if block == 0 { [rows[0][0]; block_frames] } else { rows[block - 1] }
}

pub spec fn window_in(rows: [Row], frames: Int, block: Int) -> Window {
  require 0 <= block < rows.size, rows.size == blocks_for(frames)

  window_of(row_before(rows, block), rows[block], frames_in(block, frames))
}

pub spec fn rows_cost(rows: [Row], frames: Int, blocks: Int) -> Int {
  require blocks <= rows.size, rows.size == blocks_for(frames)

  if blocks <= 0 { return 0 }
  rows_cost(rows, frames, blocks - 1) + row_cost(window_in(rows, frames, blocks - 1))
}

pub fn first_value_size(value: i32) -> Size {
  claim result == first_value_cost(value) and result <= leb128.max_size
  claim never panics

  var bytes = List<u8>()
  write_first_value(value, edit bytes)
  proof unfold leb128.encoding(code_of(value)) 6
  bytes.size
}

pub fn row_size(before: Row, row: Row, count: FrameCount) -> Size {
  spec window = window_of(before, row, count)

  proved require window.is_within(max_magnitude)

  claim result == row_cost(window) and result <= max_row_cost
  claim never panics

  proof row_can_be_coded(window)
  var residuals = [i32(0); block_frames]
  _ = prediction.predict(before, row, count, edit residuals)
  1 + rice.plan(residuals, count).size
}

pub fn write_row(before: Row, row: Row, count: FrameCount, edit output: List<u8>) {
  spec window = window_of(before, row, count)

  proved require window.is_within(max_magnitude)

  claim output == old output + row_bytes(window)
  claim never panics

  proof row_can_be_coded(window)
  var residuals = [i32(0); block_frames]
  predictor = prediction.predict(before, row, count, edit residuals)
  coding = rice.plan(residuals, count).coding
  output.push(row_header(predictor, coding))
  rice.write(residuals, count, coding, edit output)
}

fn row_header(predictor: Predictor, coding: Coding) -> u8 {
  claim parse_row_header(result) == (predictor, coding)

  mark = match coding {
    :all_zero => all_zero_mark
    :rice(low_bits) => low_bits
  }

  u8(Int(predictor) * 32 + mark)
}

pub fn parse_row_header(header: u8) -> (Predictor, Coding) {
  mark = header % 32
  (Predictor.all[header / 32], if mark == all_zero_mark { :all_zero } else { :rice(mark) })
}
