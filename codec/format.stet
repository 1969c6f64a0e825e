// Writes and reads a whole recording. Numbers of several bytes are little-endian.
//
//   4 bytes   "HMT1"
//   1 byte    the number of channels
//   8 bytes   the lowest and the highest reading that the sensor can give, each signed
//   2 bytes   the number of rotations
//   3 bytes   for each rotation: its two channels and its signed angle
//   LEB128    the number of frames
//   LEB128    for each channel, if there are any frames: its first value after rotation, zigzagged
//   blocks    of 64 frames, apart from the last. Each has a row for each channel
//   4 bytes   the CRC-32 of all the rest
//
// A row is one byte and then its residuals, as rice.stet describes. That byte's top three bits name
// the predictor. The other five are how many low bits the codes have, or 31 if they're all zero.
// The first block is predicted as if each channel had always had its first value.

import crc
import cursor { Cursor }
import leb128

import ./exact/codes { code_of }
import ./exact/costs { first_value_cost }
import ./exact/encoding { max_row_cost, row_bytes, row_can_be_coded, row_cost }
import ./lifting { Angle }
import ./model { Model, Rotation }
import ./narrow/decoder as narrow_decoder
import ./narrow/encoder as narrow_encoder
import ./narrow/rotations { fit_16_bits }
import ./prediction { Predictor, window_of }
import ./rice { Coding }
import ./rows { FrameCount, Row, block_frames, max_magnitude }
import ./sensor { InvalidReadings, Sensor }
import ./wide/decoder as wide_decoder
import ./wide/encoder as wide_encoder

const magic = "HMT1"
pub const checksum_size = 4
pub const all_zero_mark = 31

// The bytes that it takes to describe one rotation.
pub const rotation_size = 3

pub data Recording { model: Model, readings: List<i32> }

// A recording that's `malformed` has the right checksum, but can't have come from `encode`.
pub type Damaged = unknown_format | wrong_checksum | malformed

Damaged is Shown {
  fn text(self) -> Text {
    match self {
      :unknown_format => "this isn't a hand motion recording in a known format"
      :wrong_checksum => "the recording is damaged or incomplete"
      :malformed => "the recording's contents are impossible"
    }
  }
}

pub fn encode(model: Model, readings: [i32]) -> List<u8> fails InvalidReadings {
  sensor = model.sensor
  sensor.validate(readings)
  var output = copy magic.bytes
  write_model(model, edit output)
  leb128.put(edit output, u64(readings.size / sensor.channels))

  // The narrow code takes as long for one block as for four.
  if readings.size > block_frames * sensor.channels and fit_16_bits(sensor, model.rotations) {
    narrow_encoder.encode(model, readings, edit output)
  } else {
    wide_encoder.encode(model, readings, edit output)
  }

  output.put_le32(crc.crc32(0, output))
  output
}

pub fn decode(input: [u8]) -> Recording fails Damaged {
  if not input.starts_with(magic) { fail :unknown_format }
  end = input.size - checksum_size
  if end < magic.size or input.load_le32(end) != crc.crc32(0, input[..end]) { fail :wrong_checksum }

  read_recording(input[magic.size..end]) catch cursor.Error(_) { fail :malformed }
}

fn read_recording(contents: [u8]) -> Recording {
  var input = cursor.new(contents)
  model = read_model(edit input)
  readings = read_frames(edit input, model)
  if not input.is_at_end() { fail Damaged.malformed }
  Recording { model, readings }
}

fn write_model(model: Model, edit output: List<u8>) {
  output.push(u8(model.sensor.channels))
  output.put_le32(u32.wrap(model.sensor.low))
  output.put_le32(u32.wrap(model.sensor.high))
  output.put_le16(u16(model.rotations.size))
  for rotation in model.rotations {
    output.extend([rotation.first, rotation.second, u8.wrap(rotation.angle)])
  }
}

fn read_model(edit input: Cursor) -> Model {
  channels = input.u8()
  low = i32.wrap(input.le32())
  high = i32.wrap(input.le32())
  sensor = Sensor(channels, low, high) catch _ { fail Damaged.malformed }

  var rotations = List<Rotation>()
  count = input.le16()
  rotations.reserve(min(count, input.remaining() / rotation_size))
  for _ in 0..count {
    first = input.u8()
    second = input.u8()
    angle = Angle.of(i8.wrap(input.u8())) else fail Damaged.malformed
    if first >= second { fail Damaged.malformed }
    rotations.push(Rotation { first, second, angle })
  }

  Model.from_rotations(sensor, rotations) else fail Damaged.malformed
}

fn read_frames(edit input: Cursor, model: Model) -> List<i32> {
  sensor = model.sensor
  frames = input.varint_size()
  if frames == 0 { return [] }

  // Every row takes a byte, so a short input can't ask for much memory.
  if frames.ceil_div(block_frames) * sensor.channels > input.remaining() { fail Damaged.malformed }

  var first_values = List.filled(sensor.channels, i32(0))
  for edit value in first_values {
    value = i32.of(input.zigzag_varint()) else fail Damaged.malformed
  }

  blocks = input.bytes(input.remaining())
  narrow_decoder.decode(blocks, model, first_values, frames)
    else wide_decoder.decode(blocks, model, first_values, frames)
}

pub fn write_first_value(value: i32, edit output: List<u8>) {
  claim output == old output + leb128.encoding(code_of(value))
  claim never panics

  leb128.put_zigzag(edit output, value)
}

pub fn first_value_size(value: i32) -> Size {
  claim result == first_value_cost(value) and result <= leb128.max_size
  claim never panics

  var bytes = List<u8>()
  write_first_value(value, edit bytes)
  proof unfold leb128.encoding(code_of(value)) 6
  bytes.size
}

pub fn row_size(before: Row, row: Row, count: FrameCount) -> Size {
  spec window = window_of(before, row, count)

  proved require window.is_within(max_magnitude)

  claim result == row_cost(window) and result <= max_row_cost
  claim never panics

  proof row_can_be_coded(window)
  var residuals = [i32(0); block_frames]
  _ = prediction.predict(before, row, count, edit residuals)
  1 + rice.plan(residuals, count).size
}

pub fn write_row(before: Row, row: Row, count: FrameCount, edit output: List<u8>) {
  spec window = window_of(before, row, count)

  proved require window.is_within(max_magnitude)

  claim output == old output + row_bytes(window)
  claim never panics

  proof row_can_be_coded(window)
  var residuals = [i32(0); block_frames]
  predictor = prediction.predict(before, row, count, edit residuals)
  coding = rice.plan(residuals, count).coding
  output.push(row_header(predictor, coding))
  rice.write(residuals, count, coding, edit output)
}

fn row_header(predictor: Predictor, coding: Coding) -> u8 {
  claim parse_row_header(result) == (predictor, coding)

  mark = match coding {
    :all_zero => all_zero_mark
    :rice(low_bits) => low_bits
  }

  u8(Int(predictor) * 32 + mark)
}

pub fn parse_row_header(header: u8) -> (Predictor, Coding) {
  mark = header % 32
  (Predictor.all[header / 32], if mark == all_zero_mark { :all_zero } else { :rice(mark) })
}
