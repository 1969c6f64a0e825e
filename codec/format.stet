// Writes and reads a whole recording. Numbers of several bytes are little-endian.
//
//   4 bytes   "HMT1", or "HMT2" if the sensor has a mark
//   1 byte    the number of channels
//   8 bytes   the lowest and the highest reading that the sensor can give, each signed
//   4 bytes   in HMT2, the mark, signed
//   2 bytes   the number of rotations
//   3 bytes   for each rotation: its two channels and its signed angle
//   LEB128    in HMT2, the size of the list of gaps, and then that list, as gaps.stet describes
//   LEB128    the number of frames
//   LEB128    for each channel, if there are any frames: its first value after rotation, zigzagged
//   blocks    of 64 frames, apart from the last. Each has a row for each channel
//   4 bytes   the CRC-32 of all the rest
//
// What's rotated is each reading less the middle of the sensor's range, which is rounded up.
// A missing reading is coded as a stand-in, which may be any value in the range.
// row_format.stet describes a row. The first block is predicted as if each channel had always had
// its first value.
//
// This lies above the coders in narrow/ and wide/, and chooses between them. What they share is in
// row_format.stet, row_header.stet and damage.stet, so none of them imports this.

import crc
import cursor { Cursor }
import leb128

import ./damage { Damaged, checksum_size, has_right_checksum }
import ./exact/blocks as written { first_values_are_a_prefix, first_values_bytes, frames_bytes }
import ./exact/codes { code_of }
import ./exact/gaps as exact_gaps { Marked, stand_ins_are_in_range }
import ./exact/recordings {
  contents_bytes, counted_frames_bytes, model_bytes, recording_bytes, rotation_bytes,
  rotations_bytes, sensor_bytes,
}
import ./exact/round_trip { blocks_of, blocks_read_back, first_values_of, readings_are_unique }
import ./exact/sources { Source, blocks_for, source_of }
import ./gaps
import ./headroom { rotations_are_few }
import ./lifting { Angle }
import ./model { Model, Rotation }
import ./narrow/decoder as narrow_decoder
import ./narrow/encoder as narrow_encoder
import ./narrow/rotations { fit_16_bits }
import ./rows { block_frames, max_magnitude, numbers }
import ./sensor { InvalidReadings, Sensor, are_valid, are_valid_or_missing }
import ./wide/decoder as wide_decoder
import ./wide/encoder as wide_encoder

// A version that knows nothing of marks refuses the second of these as an unknown format.
const plain_magic = "HMT1"
const marked_magic = "HMT2"
const magic_size = 4

// The bytes that it takes to describe one rotation.
pub const rotation_size = 3

pub data Recording { model: Model, readings: List<i32> }

pub fn encode(model: Model, readings: [i32]) -> List<u8> fails InvalidReadings {
  claim succeeds == are_valid_or_missing(model.sensor, readings)
  claim if succeeds { result == recording_bytes(source_of(model, readings)) }
  claim never panics
  claim terminates

  sensor = model.sensor
  sensor.validate(readings)
  proof stand_ins_are_in_range(Marked { sensor, readings })
  var output = copy (if sensor.mark is none { plain_magic } else { marked_magic }).bytes
  write_model(model, edit output)
  if sensor.mark is none {
    write_frames(model, readings, edit output)
  } else {
    cursor.put_length_prefixed(edit output, gaps.list(sensor, readings))
    write_frames(model, gaps.filled(sensor, readings), edit output)
  }

  output.put_le32(crc.crc32(0, output))
  output
}

fn write_frames(model: Model, readings: [i32], edit output: List<u8>) {
  proved require are_valid(model.sensor, readings)

  claim output == old output + counted_frames_bytes(source_of(model, readings))
  claim never panics
  claim terminates

  sensor = model.sensor
  leb128.put(edit output, u64(readings.size / sensor.channels))

  // The narrow code takes as long for one block as for four.
  if readings.size > block_frames * sensor.channels and fit_16_bits(sensor, model.rotations) {
    narrow_encoder.encode(model, readings, edit output)
  } else {
    wide_encoder.encode(model, readings, edit output)
  }
}

// A recording that has been read as far as its number of frames. That tells its size, before any
// memory is set aside for its readings.
pub type Outline { model: Model, listed_gaps: [u8], frames: Size, rest: [u8] }
  claim @frames * @model.sensor.channels <= block_frames * @rest.size

// How many readings it says that it has.
pub fn Outline.size(self) -> Int { @frames * @model.sensor.channels }

pub spec fn Outline.is_of(self, saved: Recording) -> Bool {
  source = source_of(saved.model, saved.readings)
  @model == saved.model
    and @listed_gaps == source.marked().gaps_bytes(0)
    and are_frames_of(@rest, @frames, source.filled())
}

pub fn read_outline(input: [u8]) -> Outline fails Damaged {
  claim every saved: Recording {
    if is_encoding_of(input, saved) {
      succeeds and result.is_of(saved) and result.size() == saved.readings.size
    }
  }

  claim if succeeds {
    has_right_checksum(input) and result.size() <= block_frames * input.size
  }

  claim never panics
  claim terminates

  has_mark = input.starts_with(marked_magic)
  if not (has_mark or input.starts_with(plain_magic)) { fail :unknown_format }
  end = input.size - checksum_size
  if end < magic_size or input.load_le32(end) != crc.crc32(0, input[..end]) { fail :wrong_checksum }

  outline_of(input[magic_size..end], has_mark) catch cursor.Error(_) { fail :malformed }
}

// Decodes the rest, however many readings there are.
pub fn read_recording(take outline: Outline) -> Recording fails Damaged {
  claim every saved: Recording {
    if (old outline).is_of(saved) { succeeds and result == saved }
  }

  claim if succeeds {
    result.readings.size == (old outline).size()
      and are_valid_or_missing(result.model.sensor, result.readings)
  }

  claim never panics
  claim terminates

  Outline { model, listed_gaps, frames, rest } = take outline
  {
    var readings = read_frames(rest, model, frames)
    gaps.restore(model.sensor, listed_gaps, edit readings)
    Recording { model, readings }
  } catch cursor.Error(_) {
    fail :malformed
  }
}

pub spec fn is_encoding_of(input: [u8], saved: Recording) -> Bool {
  are_valid_or_missing(saved.model.sensor, saved.readings)
    and input == recording_bytes(source_of(saved.model, saved.readings))
}

fn outline_of(contents: [u8], has_mark: Bool) -> Outline {
  claim every saved: Recording {
    if are_valid_or_missing(saved.model.sensor, saved.readings)
        and has_mark == (saved.model.sensor.mark is not none)
        and contents == contents_bytes(source_of(saved.model, saved.readings)) {
      succeeds and result.is_of(saved) and result.size() == saved.readings.size
    }
  }

  claim if succeeds { result.size() <= block_frames * contents.size }

  prove every saved: Recording {
    source = source_of(saved.model, saved.readings)
    if are_valid_or_missing(source.sensor, source.readings) {
      source.filled().is_valid()
        and if source.sensor.mark is none { source.marked().gaps_bytes(0) == [] }
    }
  } by {
    stand_ins_are_in_range(source_of(saved.model, saved.readings).marked())
  }

  var input = cursor.new(contents)
  model = read_model(edit input, has_mark)
  listed_gaps = input.bytes(if has_mark { input.varint_size() } else { 0 })
  frames = read_frame_count(edit input, model.sensor)
  Outline { model, listed_gaps, frames, rest: input.rest }
}

fn write_model(model: Model, edit output: List<u8>) {
  claim output == old output + model_bytes(model.sensor, model.rotations)
  claim never panics
  claim terminates

  proof rotations_are_few(model.sensor, model.rotations.size)
  output.push(u8(model.sensor.channels))
  output.put_le32(u32.wrap(model.sensor.low))
  output.put_le32(u32.wrap(model.sensor.high))
  if model.sensor.mark is some(mark) { output.put_le32(u32.wrap(mark)) }
  output.put_le16(u16(model.rotations.size))
  spec start = output
  for done, rotation in model.rotations {
    invariant output == start + model.rotations[..done].flat_map(rotation_bytes)

    output.extend([rotation.first, rotation.second, u8.wrap(rotation.angle)])
  }
}

// Each reader claims that if a value's bytes come next, it returns that value and moves past them.
fn read_model(edit input: Cursor, has_mark: Bool) -> Model {
  claim every model: Model {
    bytes = model_bytes(model.sensor, model.rotations)
    if has_mark == (model.sensor.mark is not none) and bytes.is_prefix_of(old input.rest) {
      succeeds and result == model and old input.rest == bytes + input.rest
    }
  }

  prove every model: Model { model.rotations.size <= 65_535 } by {
    rotations_are_few(model.sensor, model.rotations.size)
  }

  sensor = read_sensor(edit input, has_mark)
  Model.from_rotations(sensor, read_rotations(edit input)) else fail Damaged.malformed
}

fn read_sensor(edit input: Cursor, has_mark: Bool) -> Sensor {
  claim every sensor: Sensor {
    bytes = sensor_bytes(sensor)
    if has_mark == (sensor.mark is not none) and bytes.is_prefix_of(old input.rest) {
      succeeds and result == sensor and old input.rest == bytes + input.rest
    }
  }

  channels = input.u8()
  low = i32.wrap(input.le32())
  high = i32.wrap(input.le32())
  mark: i32? = if has_mark { i32.wrap(input.le32()) } else { none }
  Sensor(channels, low, high, mark) catch _ { fail Damaged.malformed }
}

fn read_rotations(edit input: Cursor) -> List<Rotation> {
  claim every saved: List<Rotation> {
    bytes = rotations_bytes(saved)
    if saved.size <= 65_535 and bytes.is_prefix_of(old input.rest) {
      succeeds and result == saved and old input.rest == bytes + input.rest
    }
  }

  var rotations = List<Rotation>()
  count = input.le16()
  rotations.reserve(min(count, input.remaining() / rotation_size))
  spec start = input.rest
  for done in 0..Int(count) {
    invariant every saved: List<Rotation> {
      if saved.size == count and saved.flat_map(rotation_bytes).is_prefix_of(start) {
        rotations == saved[..done] and start == saved[..done].flat_map(rotation_bytes) + input.rest
      }
    }

    rotations.push(read_rotation(edit input))
  }

  rotations
}

inline fn read_rotation(edit input: Cursor) -> Rotation {
  claim every rotation: Rotation {
    bytes = rotation_bytes(rotation)
    if bytes.is_prefix_of(old input.rest) {
      succeeds and result == rotation and old input.rest == bytes + input.rest
    }
  }

  first = input.u8()
  second = input.u8()
  angle = Angle.of(i8.wrap(input.u8())) else fail Damaged.malformed
  if first >= second { fail Damaged.malformed }
  Rotation { first, second, angle }
}

fn read_frame_count(edit input: Cursor, sensor: Sensor) -> Size {
  claim every source: Source {
    if source.sensor == sensor and are_counted_frames_of(old input.rest, source) {
      succeeds
        and are_frames_of(input.rest, result, source)
        and result * sensor.channels == source.readings.size
    }
  }

  claim if succeeds { result * sensor.channels <= block_frames * input.rest.size }

  prove every source: Source {
    if are_counted_frames_of(input.rest, source) and source.frames() > 0 {
      blocks_for(source.frames()) * source.sensor.channels <= frames_bytes(source).size
    }
  } by {
    blocks_read_back(source)
  }

  frames = input.varint_size()

  // Every row takes a byte. A count that the bytes can't hold is damage, under any limit.
  if frames.ceil_div(block_frames) * sensor.channels > input.remaining() { fail Damaged.malformed }

  frames
}

fn read_frames(bytes: [u8], model: Model, frames: Size) -> List<i32> {
  proved require frames <= 1 << 55

  claim every saved: List<i32> {
    if are_frames_of(bytes, frames, source_of(model, saved)) { succeeds and result == saved }
  }

  claim if succeeds {
    are_valid(model.sensor, result) and result.size == frames * model.sensor.channels
  }

  claim never panics
  claim terminates

  if frames == 0 {
    return if bytes.is_empty() { [] } else { fail Damaged.malformed }
  }

  prove every saved: List<i32> {
    source = source_of(model, saved)
    if are_frames_of(bytes, frames, source) {
      blocks_of(source).stand_for(source)
        and bytes == first_values_bytes(source, model.sensor.channels) + blocks_of(source).input
    }
  } by {
    blocks_read_back(source_of(model, saved))
  }

  var input = cursor.new(bytes)
  first_values = read_first_values(edit input, model)
  readings = narrow_decoder.decode(input.rest, model, first_values, frames)
    else return wide_decoder.decode(input.rest, model, first_values, frames)

  prove every saved: List<i32> {
    if are_frames_of(bytes, frames, source_of(model, saved)) { readings == saved }
  } by {
    readings_are_unique(
      blocks_of(source_of(model, saved)),
      source_of(model, saved),
      source_of(model, readings),
    )
  }

  readings
}

// Even for a forgery, it makes no difference that the 16-bit decoder is tried first.
pub proof fn decoders_agree(input: [u8], model: Model, first_values: [i32], frames: Size) {
  require first_values.size == model.sensor.channels, frames <= 1 << 55

  claim if narrow_decoder.decode(input, model, first_values, frames) is some(readings) {
    wide_decoder.decode(input, model, first_values, frames) == readings
  }
}

spec fn are_counted_frames_of(bytes: [u8], source: Source) -> Bool {
  opaque
  source.is_valid() and bytes == counted_frames_bytes(source)
}

spec fn are_frames_of(bytes: [u8], frames: Int, source: Source) -> Bool {
  opaque
  source.is_valid() and frames == source.frames() and bytes == frames_bytes(source)
}

fn read_first_values(edit input: Cursor, model: Model) -> List<i32> {
  claim every saved: List<i32> {
    source = source_of(model, saved)
    bytes = first_values_bytes(source, model.sensor.channels)
    if source.is_valid() and bytes.is_prefix_of(old input.rest) {
      succeeds
        and numbers(result) == first_values_of(source)
        and old input.rest == bytes + input.rest
    }
  }

  claim if succeeds { result.size == model.sensor.channels }

  var values = List.filled(model.sensor.channels, i32(0))
  for channel in 0..values.size {
    invariant every saved: List<i32> {
      source = source_of(model, saved)
      if source.is_valid()
          and first_values_bytes(source, values.size).is_prefix_of(old input.rest) {
        old input.rest == first_values_bytes(source, channel) + input.rest
          and every done in 0..channel { values[done] == source.motion(done, 0) }
      }
    }

    prove every saved: List<i32> {
      source = source_of(model, saved)
      first_values_bytes(source, channel + 1).is_prefix_of(first_values_bytes(source, values.size))
        and if source.is_valid() { source.motion(channel, 0).abs() <= max_magnitude }
    } by {
      first_values_are_a_prefix(source_of(model, saved), channel + 1, values.size)
      sources.motion_is_bounded(source_of(model, saved), channel, 0)
    }

    values[channel] = read_first_value(edit input)
  }

  values
}

inline fn read_first_value(edit input: Cursor) -> i32 {
  claim every value: i32 {
    bytes = leb128.encoding(code_of(value))
    if bytes.is_prefix_of(old input.rest) {
      succeeds and result == value and old input.rest == bytes + input.rest
    }
  }

  i32.of(input.zigzag_varint()) else fail Damaged.malformed
}
