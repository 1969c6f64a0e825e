// Decodes a recording's blocks in 16 bits, a strip at a time.
//
// It doesn't test each value for overflow. If the readings come out in range, then rotating them
// gives back the values that were restored, and `fit_16_bits` says that those are within
// `max_magnitude`. No step from one value to the next is large enough to wrap around to such a
// value, so they're all the ones that 32 bits would give.

import masks
import parallel

import ../model { Model }
import ../rows { FrameCount, block_frames }
import ../sensor { ChannelCount, Sensor, max_channels }
import ./restoring { State }
import ./rotations {
  Strip, StripFrames, empty_strip, fit_16_bits, is_sure_to_fit, strip_blocks, strip_frames,
}
import ./row_reader { Group, Scratch, read_group }
import ./vectors {
  Tile, Vector, lanes, max_magnitude, run, store_tile, transposed, vector_of, zeros,
}

// A long recording is decoded in parts, on several cores. A smaller part isn't worth waking one
// for.
const min_part_readings = 1 << 17
const max_parts = 16
type PartCount = Int where 1 <= it <= max_parts

// Returns the readings in a recording's blocks, given each channel's first value. Returns none if
// they're malformed, or might not fit in 16 bits.
pub fn decode(input: [u8], model: Model, first_values: [i32], frames: Size) -> List<i32>? {
  require first_values.size == model.sensor.channels, frames <= 1 << 55

  claim never panics
  claim terminates

  if not fit_16_bits(model.sensor, model.rotations) { return none }
  if first_values.any(value => value.abs() > max_magnitude) { return none }

  (size, center) = (frames * model.sensor.channels, model.sensor.center())
  var readings = List<i32>()
  end = if size < 2 * min_part_readings {
    // A list that grows doesn't have to be cleared first.
    readings.reserve_exact(size)
    decode_frames(
      input,
      model,
      Reader(first_values),
      frames,
      (_, joints) => append(joints, center, edit readings),
    )
  } else {
    readings = List.filled(size, 0)
    parts = min(size / min_part_readings, max_parts)
    Parts.decode(input, model, Reader(first_values), frames, parts, edit readings)
  }

  if end == input.size { readings } else { none }
}

// Decodes some frames in up to `parts` parts, and returns where the last one ends. Each part starts
// the ones after it. They nest by their types and not by recursion, so the stack has a fixed size.
trait InParts {
  decode(
    input: [u8],
    model: Model,
    reader: Reader,
    frames: Size,
    parts: PartCount,
    edit readings: [i32],
  ) -> Size? uses nothing
    require reader.channels == model.sensor.channels, readings.size == frames * reader.channels
    proved require is_sure_to_fit(model.sensor, model.rotations)
    claim never panics
    claim terminates
}

type LastPart {}
type OnePartAnd<Later: InParts> {}
type FourPartsAnd<Later: InParts> = OnePartAnd<OnePartAnd<OnePartAnd<OnePartAnd<Later>>>>
type Parts = FourPartsAnd<FourPartsAnd<FourPartsAnd<FourPartsAnd<LastPart>>>>

LastPart is InParts {
  fn decode(
    input: [u8],
    model: Model,
    reader: Reader,
    frames: Size,
    _parts: PartCount,
    edit readings: [i32],
  ) -> Size? {
    decode_part(input, model, reader, frames, edit readings)
  }
}

OnePartAnd<Later: InParts> is InParts {
  // Leaves the first part to another core, and skims it to find the state that the next one starts
  // in. Handing over the values themselves was slower than restoring them twice.
  fn decode(
    input: [u8],
    model: Model,
    reader: Reader,
    frames: Size,
    parts: PartCount,
    edit readings: [i32],
  ) -> Size? {
    first = (frames / parts).round_down(strip_frames)
    if parts == 1 or first == 0 {
      return decode_part(input, model, reader, frames, edit readings)
    }

    (end, middle) = readings.edit_split(first * model.sensor.channels, (early, late) => {
      parallel.both_complete(
        () => {
          ahead = try reader.skimmed(input, first / block_frames)
          Later.decode(input, model, ahead, frames - first, parts - 1, edit late)
        },
        () => decode_part(input, model, reader, first, edit early),
      )
    })

    if middle is none { none } else { end }
  }
}

fn decode_part(
  input: [u8],
  model: Model,
  take reader: Reader,
  frames: Size,
  edit readings: [i32],
) -> Size? {
  require reader.channels == model.sensor.channels, readings.size == frames * reader.channels
  proved require is_sure_to_fit(model.sensor, model.rotations)

  claim never panics
  claim terminates

  center = model.sensor.center()
  decode_frames(input, model, reader, frames, (frame, joints) => {
    store(joints, center, edit readings[frame * model.sensor.channels..][..joints.size])
  })
}

// Passes `emit` each block's first frame and its centered readings. Returns where the blocks end.
inline fn decode_frames(
  input: [u8],
  model: Model,
  take start: Reader,
  frames: Size,
  emit: fn(Size, [i16]),
) -> Size? {
  proved require is_sure_to_fit(model.sensor, model.rotations)

  channels = model.sensor.channels
  var reader = start, strips = List.filled(channels.round_up(run), empty_strip)
  var joints = List.filled(block_frames * channels, i16(0))
  for done in 0..frames by strip_frames {
    count = min(strip_frames, frames - done)
    blocks = (count + 63) / block_frames
    if not reader.read_strip(input, count, edit strips) { return none }
    rotations.combine(model, edit strips, blocks)
    for block in 0..blocks {
      used = min(block_frames, count - block * block_frames)
      if not interleave(model.sensor, strips, block, used, edit joints) { return none }
      emit(done + block * block_frames, joints[..used * channels])
    }
  }

  reader.at
}

// Where the next block starts, and the transposed tile that each group of channels ended with.
type Reader { at: Size = 0, channels: ChannelCount, latest: List<Tile> }
  where latest.size == (channels + 7) / run

fn Reader.new(first_values: [i32]) -> Reader {
  require 1 <= first_values.size <= max_channels

  claim result.channels == first_values.size

  latest = List.filled_by((first_values.size + 7) / run, group => {
    [vector_of(lane => i16.wrap(first_values.get(group * run + lane % run) else 0)); run]
  })

  Reader { channels: first_values.size, latest }
}

// The reader that some whole blocks would leave, if they can be decoded.
simd fn Reader.skimmed(self, input: [u8], blocks: Size) -> Reader? {
  claim if result is some(ahead) { ahead.channels == @channels }
  claim never panics
  claim terminates

  var scratch = Scratch(), group = Group {}, at = @at, latest = copy @latest
  for _ in 0..blocks {
    for index in 0..latest.size {
      size = min(run, @channels - index * run)
      at = try read_group(input, at, size, block_frames, edit scratch, edit group)
      var state = State(group, latest[index])
      if not state.has_room() { return none }
      _ = state.restore(group, 0, proof_only([]))
      store_tile(state.restore(group, 1, proof_only([])), edit latest[index])
    }
  }

  Reader { at, channels: @channels, latest }
}

// Reads the next blocks' motions into a strip for each channel, and pads their last vector with
// zeros.
simd fn Reader.read_strip(
  edit self,
  input: [u8],
  frames: StripFrames,
  edit strips: [Strip],
) -> Bool {
  require strips.size == run * @latest.size

  var scratch = Scratch(), group = Group {}, at = @at
  for block in 0..(frames + 63) / block_frames {
    count = min(block_frames, frames - block * block_frames)
    for index in 0..@latest.size {
      // A full block gets its own copy of the code, in which the count is a constant.
      size = min(run, @channels - index * run)
      end = if count == block_frames {
        read_group(input, at, size, block_frames, edit scratch, edit group)
      } else {
        read_group(input, at, size, count, edit scratch, edit group)
      }

      at = end else return false
      var state = State(group, @latest[index])
      if not state.has_room() { return false }
      for half in 0..2 {
        values = state.restore(group, half, proof_only([]))
        if half == 1 { store_tile(values, edit @latest[index]) }
        rows = transposed(values)
        for channel in 0..run {
          strips[index * run + channel][2 * block + half] = rows[channel]
        }
      }
    }
  }

  @at = at
  if frames % lanes != 0 {
    used = i16(frames % lanes)
    for edit strip in strips {
      last = strip[frames / lanes]
      strip[frames / lanes] = vector_of(lane => if i16(lane) < used { last[lane] } else { 0 })
    }
  }

  true
}

// Puts one block of joints in the order of readings, and returns whether they're all in the
// sensor's range. It works on whole vectors, and the zeros that pad the last one are in range.
simd fn interleave(
  sensor: Sensor,
  strips: [Strip],
  block: Int,
  frames: FrameCount,
  edit joints: [i16],
) -> Bool {
  require 0 <= block < strip_blocks, strips.size >= sensor.channels
  require joints.size == block_frames * sensor.channels

  channels = sensor.channels
  var lowest = zeros, highest = zeros
  for half in 0..(frames + 31) / lanes {
    edit target = joints[half * lanes * channels..][..lanes * channels]
    if channels < run {
      for channel in 0..channels {
        values = strips[channel][2 * block + half]
        widen_range(values, edit lowest, edit highest)
        for frame in 0..lanes { target[frame * channels + channel] = values[frame] }
      }

      continue
    }

    // If the last group isn't full, it overlaps the one before.
    for group in 0..(channels + 7) / run {
      first = min(group * run, channels - run)
      var tile = [zeros; run]
      for channel in 0..run {
        tile[channel] = strips[first + channel][2 * block + half]
        widen_range(tile[channel], edit lowest, edit highest)
      }

      by_frame = transposed(tile)
      for r in 0..4 {
        for i in 0..run {
          edit frame = target[(r * run + i) * channels + first..][..run]
          for lane in 0..run { frame[lane] = by_frame[i][r * run + lane] }
        }
      }
    }
  }

  (low, high) = (i32(-sensor.radius()), sensor.high - sensor.center())
  masks.bitmask_x32(lane => (i32(lowest[lane]) < low) | (i32(highest[lane]) > high)) == 0
}

inline fn widen_range(values: Vector, edit lowest: Vector, edit highest: Vector) {
  for lane in 0..lanes { lowest[lane] = min(lowest[lane], values[lane]) }
  for lane in 0..lanes { highest[lane] = max(highest[lane], values[lane]) }
}

// These two go a vector at a time, to get a version for AVX-512. The joints are in range, so the
// sums don't wrap.
simd fn append(joints: [i16], center: i32, edit readings: List<i32>) {
  for index in 0..joints.size / lanes {
    readings.extend(widened(joints.chunk(index, lanes), center))
  }

  for joint in joints[joints.size.round_down(lanes)..] { readings.push(i32(joint) +% center) }
}

simd fn store(joints: [i16], center: i32, edit readings: [i32]) {
  require readings.size == joints.size

  for index in 0..joints.size / lanes {
    readings.chunk(index, lanes).copy_from(widened(joints.chunk(index, lanes), center))
  }

  for at in joints.size.round_down(lanes)..joints.size { readings[at] = i32(joints[at]) +% center }
}

inline fn widened(joints: [i16], center: i32) -> [i32; lanes] {
  require joints.size == lanes

  var readings = [i32(0); lanes]
  for lane in 0..lanes { readings[lane] = i32(joints[lane]) +% center }
  readings
}
