// Writes and reads a whole recording. Numbers of several bytes are little-endian.
//
//   4 bytes   "HMT1"
//   1 byte    the number of channels
//   8 bytes   the lowest and the highest reading that the sensor can give, each signed
//   2 bytes   the number of rotations
//   3 bytes   for each rotation: its two channels and its signed angle
//   LEB128    the number of frames
//   LEB128    for each channel, if there are any frames: its first value after rotation, zigzagged
//   blocks    of 64 frames, apart from the last. Each has a row for each channel
//   4 bytes   the CRC-32 of all the rest
//
// A row is one byte and then its residuals, as rice.stet describes. That byte's top three bits name
// the predictor. The other five are how many low bits the codes have, or 31 if they're all zero.
// The first block is predicted as if each channel had always had its first value.

import crc
import cursor { Cursor }
import leb128

import ./exact/blocks as exact { blocks_bytes, first_values_bytes, frames_bytes, rows_bytes }
import ./exact/costs { blocks_cost, channel_cost, first_value_cost }
import ./exact/sources { Source, blocks_for, frames_in, source_of, window_is_bounded }
import ./exact/encoding { max_row_cost, row_bytes, row_can_be_coded, row_cost }
import ./exact/codes { code_of }
import ./exact/windows { Window }
import ./lifting { Angle }
import ./model { Model, Rotation, combine, separate, stays_bounded }
import ./narrow/decoder
import ./narrow/encoder
import ./narrow/rotations { fit_16_bits }
import ./prediction { Predictor, window_of }
import ./rice { Coding }
import ./rows { FrameCount, Row, block_frames, frame_of, is_bounded, max_magnitude }
import ./sensor { InvalidReadings, Sensor, are_valid, is_centered }

const magic = "HMT1"
pub const checksum_size = 4
pub const all_zero_mark = 31

// The bytes that it takes to describe one rotation.
pub const rotation_size = 3

pub data Recording { model: Model, readings: List<i32> }

// A recording that's `malformed` has the right checksum, but can't have come from `encode`.
pub type Damaged = unknown_format | wrong_checksum | malformed

Damaged is Shown {
  fn text(self) -> Text {
    match self {
      :unknown_format => "this isn't a hand motion recording in a known format"
      :wrong_checksum => "the recording is damaged or incomplete"
      :malformed => "the recording's contents are impossible"
    }
  }
}

pub fn encode(model: Model, readings: [i32]) -> List<u8> fails InvalidReadings {
  sensor = model.sensor
  sensor.validate(readings)
  var output = copy magic.bytes
  write_model(model, edit output)
  leb128.put(edit output, u64(readings.size / sensor.channels))

  // The narrow code takes as long for one block as for four.
  if readings.size > block_frames * sensor.channels and fit_16_bits(sensor, model.rotations) {
    encoder.encode(model, readings, edit output)
  } else {
    write_blocks(model, readings, edit output)
  }

  output.put_le32(crc.crc32(0, output))
  output
}

// Writes the first values and the blocks of any valid readings, in 32 bits.
pub fn write_blocks(model: Model, readings: [i32], edit output: List<u8>) {
  proved require are_valid(model.sensor, readings)

  spec source = source_of(model, readings)

  claim output == old output + frames_bytes(source)
  claim never panics

  sensor = model.sensor
  var block = sensor.empty_block(), before = sensor.empty_block()
  frames = readings.size / sensor.channels
  for index in 0..frames.ceil_div(block_frames) {
    invariant block.size == sensor.channels and before.size == sensor.channels
    invariant output == old output + blocks_bytes(source, 0, index)
    invariant index == 0 or holds_block(before, source, index - 1)

    count = min(block_frames, frames - index * block_frames)
    load_motions(model, readings, index, count, edit block)
    if index == 0 {
      start_recording(block, proof_only(source), edit before, edit output)
    }

    spec start = output
    for channel, row in block {
      invariant output == start + rows_bytes(source, index, channel)

      prove window_of(before[channel], row, count) == source.window(channel, index)
      proof window_is_bounded(source, channel, index)
      write_row(before[channel], row, count, edit output)
    }

    swap(edit block, edit before)
  }
}

// Whether the rows have exactly the motions in one of a recording's blocks.
spec fn holds_block(block: [Row], source: Source, index: Int) -> Bool {
  every channel in 0..block.size {
    every frame in 0..frames_in(index, source.frames()) {
      block[channel][frame] == source.motion(channel, index * block_frames + frame)
    }
  }
}

fn load_motions(model: Model, readings: [i32], index: Size, count: FrameCount, edit block: [Row]) {
  spec source = source_of(model, readings)

  require block.size == model.sensor.channels
  proved require source.is_valid() and count == frames_in(index, source.frames())

  claim holds_block(block, source, index)
  claim never panics

  first = index * block_frames
  model.sensor.load_block(model.sensor.some_frames(readings, first, count), edit block)
  prove every frame in 0..count { frame_of(block, frame) == source.joints(first + frame) }
  separate(model, edit block)
  prove every channel in 0..block.size {
    every frame in 0..count {
      block[channel][frame] == source.motion(channel, first + frame)
    }
  } by {
    prove frame_of(block, frame)[channel] == source.motion(channel, first + frame)
  }
}

// Writes the first values, and makes them the history of the first block.
fn start_recording(
  block: [Row],
  source: ProofOnly<Source>,
  edit before: [Row],
  edit output: List<u8>,
) {
  require before.size == block.size
  proved require source.frames() > 0 and holds_block(block, source, 0)

  claim output == old output + first_values_bytes(source, block.size)
    and holds_block(before, source, -1)
  claim never panics

  for channel, row in block {
    invariant output == old output + first_values_bytes(source, channel)
    invariant holds_block(before[..channel], source, -1)

    write_first_value(row[0], edit output)
    before[channel].fill(row[0])
  }
}

pub fn write_first_value(value: i32, edit output: List<u8>) {
  claim output == old output + leb128.encoding(code_of(value))
  claim never panics

  leb128.put_zigzag(edit output, value)
}

pub fn decode(input: [u8]) -> Recording fails Damaged {
  if not input.starts_with(magic) { fail :unknown_format }
  end = input.size - checksum_size
  if end < magic.size or input.load_le32(end) != crc.crc32(0, input[..end]) { fail :wrong_checksum }

  read_recording(input[magic.size..end]) catch cursor.Error(_) { fail :malformed }
}

fn read_recording(contents: [u8]) -> Recording {
  var input = cursor.new(contents)
  model = read_model(edit input)
  readings = read_frames(edit input, model)
  if not input.is_at_end() { fail Damaged.malformed }
  Recording { model, readings }
}

fn write_model(model: Model, edit output: List<u8>) {
  output.push(u8(model.sensor.channels))
  output.put_le32(u32.wrap(model.sensor.low))
  output.put_le32(u32.wrap(model.sensor.high))
  output.put_le16(u16(model.rotations.size))
  for rotation in model.rotations {
    output.extend([rotation.first, rotation.second, u8.wrap(rotation.angle)])
  }
}

fn read_model(edit input: Cursor) -> Model {
  channels = input.u8()
  low = i32.wrap(input.le32())
  high = i32.wrap(input.le32())
  sensor = Sensor(channels, low, high) catch _ { fail Damaged.malformed }

  var rotations = List<Rotation>()
  count = input.le16()
  rotations.reserve(min(count, input.remaining() / rotation_size))
  for _ in 0..count {
    first = input.u8()
    second = input.u8()
    angle = Angle.of(i8.wrap(input.u8())) else fail Damaged.malformed
    if first >= second { fail Damaged.malformed }
    rotations.push(Rotation { first, second, angle })
  }

  Model.from_rotations(sensor, rotations) else fail Damaged.malformed
}

fn read_frames(edit input: Cursor, model: Model) -> List<i32> {
  sensor = model.sensor
  frames = input.varint_size()
  if frames == 0 { return [] }

  // Every row takes a byte, so a short input can't ask for much memory.
  if frames.ceil_div(block_frames) * sensor.channels > input.remaining() { fail Damaged.malformed }

  var first_values = List.filled(sensor.channels, i32(0))
  for edit value in first_values {
    value = i32.of(input.zigzag_varint()) else fail Damaged.malformed
  }

  blocks = input.bytes(input.remaining())
  decoder.decode(blocks, model, first_values, frames)
    else read_blocks(blocks, model, first_values, frames)
}

// Decodes the blocks of any recording, in 32 bits.
pub fn read_blocks(blocks: [u8], model: Model, first_values: [i32], frames: Size) -> List<i32> {
  require first_values.size == model.sensor.channels, frames <= 1 << 55

  sensor = model.sensor
  var input = cursor.new(blocks), motions = first_values.map(value => [value; block_frames])
  var readings = List<i32>(), joints = sensor.empty_block(), residuals = [i32(0); block_frames]
  var buffer = List.filled(block_frames * sensor.channels, i32(0))
  readings.reserve(frames * sensor.channels)
  for start in 0..frames by block_frames {
    count = min(block_frames, frames - start)
    for edit row in motions { read_row(edit input, count, edit residuals, edit row) }
    joints.copy_from(motions)
    combine(model, edit joints)

    edit decoded = buffer[..count * sensor.channels]
    sensor.store_block(joints, edit decoded)
    if not sensor.covers(decoded) { fail Damaged.malformed }
    readings.extend(decoded)
  }

  if not input.is_at_end() { fail Damaged.malformed }
  readings
}

// The bytes that `encode` spends on one channel, given its row from each block.
pub fn channel_size(rows: [Row], frames: Size) -> Size {
  require rows.size == frames.ceil_div(block_frames), frames <= 1 << 48
  proved require every block in 0..rows.size {
    window_in(rows, frames, block).is_within(max_magnitude)
  }

  claim result
    == if frames == 0 {
      0
    } else {
      first_value_cost(rows[0][0]) + rows_cost(rows, frames, rows.size)
    }

  claim never panics

  if frames == 0 { return 0 }
  var size = first_value_size(rows[0][0]), before = [rows[0][0]; block_frames]
  for index, row in rows {
    invariant size == first_value_cost(rows[0][0]) + rows_cost(rows, frames, index)
    invariant size <= leb128.max_size + index * max_row_cost and before == row_before(rows, index)

    size += row_size(before, row, min(block_frames, frames - index * block_frames))
    before = row
  }

  size
}

spec fn row_before(rows: [Row], block: Int) -> Row {
  require rows.size > 0, 0 <= block <= rows.size

  if block == 0 { [rows[0][0]; block_frames] } else { rows[block - 1] }
}

pub spec fn window_in(rows: [Row], frames: Int, block: Int) -> Window {
  require 0 <= block < rows.size, rows.size == blocks_for(frames)

  window_of(row_before(rows, block), rows[block], frames_in(block, frames))
}

pub spec fn rows_cost(rows: [Row], frames: Int, blocks: Int) -> Int {
  require blocks <= rows.size, rows.size == blocks_for(frames)

  if blocks <= 0 { return 0 }
  rows_cost(rows, frames, blocks - 1) + row_cost(window_in(rows, frames, blocks - 1))
}

pub fn first_value_size(value: i32) -> Size {
  claim result == first_value_cost(value) and result <= leb128.max_size
  claim never panics

  var bytes = List<u8>()
  write_first_value(value, edit bytes)
  proof unfold leb128.encoding(code_of(value)) 6
  bytes.size
}

pub fn row_size(before: Row, row: Row, count: FrameCount) -> Size {
  spec window = window_of(before, row, count)

  proved require window.is_within(max_magnitude)

  claim result == row_cost(window) and result <= max_row_cost
  claim never panics

  proof row_can_be_coded(window)
  var residuals = [i32(0); block_frames]
  _ = prediction.predict(before, row, count, edit residuals)
  1 + rice.plan(residuals, count).size
}

pub fn write_row(before: Row, row: Row, count: FrameCount, edit output: List<u8>) {
  spec window = window_of(before, row, count)

  proved require window.is_within(max_magnitude)

  claim output == old output + row_bytes(window)
  claim never panics

  proof row_can_be_coded(window)
  var residuals = [i32(0); block_frames]
  predictor = prediction.predict(before, row, count, edit residuals)
  coding = rice.plan(residuals, count).coding
  output.push(row_header(predictor, coding))
  rice.write(residuals, count, coding, edit output)
}

// Replaces a row with the same channel's next one. `residuals` is scratch space.
fn read_row(edit input: Cursor, count: FrameCount, edit residuals: Row, edit row: Row) {
  (predictor, coding) = parse_row_header(input.u8())
  size = rice.read(input.rest, count, coding, edit residuals) else fail Damaged.malformed
  _ = input.bytes(size)
  prediction.restore(edit row, predictor, residuals, count)
}

fn row_header(predictor: Predictor, coding: Coding) -> u8 {
  claim parse_row_header(result) == (predictor, coding)

  mark = match coding {
    :all_zero => all_zero_mark
    :rice(low_bits) => low_bits
  }

  u8(Int(predictor) * 32 + mark)
}

pub fn parse_row_header(header: u8) -> (Predictor, Coding) {
  mark = header % 32
  (Predictor.all[header / 32], if mark == all_zero_mark { :all_zero } else { :rice(mark) })
}
