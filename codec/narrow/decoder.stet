// Decodes a recording's blocks in 16 bits, a strip at a time.
//
// It doesn't test each value for overflow. If the readings come out in range, then rotating them
// gives back the values that were restored, and `fit_16_bits` says that those are within
// `narrow_limit`. No step from one value to the next is large enough to wrap around to such a
// value, so they're all the ones that unlimited integers give. decoder_steps.stet proves that.

part decoder_steps

import parallel

import ../exact/decoding { Blocks, row_has_its_motions }
import ../exact/sources { Source, blocks_for, motion_is_bounded, source_of }
import ../exact/windows { Predicted, are_within, item }
import ../model { Model, separated }
import ../rows { FrameCount, block_frames, history, numbers }
import ../sensor { ChannelCount, Sensor, is_centered, max_channels }
import ./interleaving { append, interleave, readings_of, store }
import ./restoring { State, history_in, is_ready, is_restored, start_is_ready, value_in }
import ./rotations {
  Strip, StripFrames, empty_strip, fit_16_bits, frame_of, is_sure_to_fit, stays_narrow, store_rows,
  strip_frames,
}
import ./row_reader { ResidualGroup, Scratch, read_group }
import ./vectors {
  Tile, Vector, is_narrow, lanes, narrow_limit, run, store_tile, transposed, vector_of,
}

// A long recording is decoded in parts, on several cores. A smaller part isn't worth waking one
// for.
const min_part_readings = 1 << 17
const max_parts = 16
type PartCount = Int where 1 <= it <= max_parts

// Returns the readings in a recording's blocks, given each channel's first value. Returns none if
// they're malformed, or might not fit in 16 bits.
pub fn decode(input: [u8], model: Model, first_values: [i32], frames: Size) -> List<i32>? {
  require first_values.size == model.sensor.channels, frames <= 1 << 55

  spec blocks = Blocks { input, first_values: numbers(first_values), frames }

  // Even from a forgery, it returns only the readings that the bytes stand for.
  claim if result is some(readings) { blocks.stand_for(source_of(model, readings)) }
  claim never panics
  claim terminates

  if not fit_16_bits(model.sensor, model.rotations) { return none }
  if first_values.any(value => value.abs() > narrow_limit) { return none }

  reader = Reader(first_values, proof_only(BlockPlace { blocks, model, block: 0 }))
  size = frames * model.sensor.channels
  var readings = List<i32>()
  end = if size < 2 * min_part_readings {
    // A list that grows doesn't have to be cleared first.
    readings.reserve_exact(size)
    decode_onto(input, model, reader, frames, edit readings)
  } else {
    readings = List.filled(size, 0)
    parts = min(size / min_part_readings, max_parts)
    Parts.decode(input, model, reader, frames, parts, edit readings)
  }

  if end != input.size { return none }
  proof decoded_frames_are_exact(BlockPlace { blocks, model, block: 0 }, readings)
  readings
}

// Decodes some frames in up to `parts` parts, and returns where the last one ends. Each part starts
// the ones after it. They nest by their types and not by recursion, so the stack has a fixed size.
trait InParts {
  // How many parts can start another.
  spec depth() -> Int

  decode(
    input: [u8],
    model: Model,
    reader: Reader,
    frames: Size,
    parts: PartCount,
    edit readings: [i32],
  ) -> Size? uses nothing
    proved require reader.can_fill(input, model, frames, readings.size)
    claim reader.place.is_decoded(frames, readings, result)
    claim never panics
    claim terminates
}

type LastPart {}
type OnePartAnd<Later: InParts> {}
type FourPartsAnd<Later: InParts> = OnePartAnd<OnePartAnd<OnePartAnd<OnePartAnd<Later>>>>
type Parts = FourPartsAnd<FourPartsAnd<FourPartsAnd<FourPartsAnd<LastPart>>>>

// With less depth, the last part would silently take the work of several.
claim Parts.depth() == max_parts

LastPart is InParts {
  spec fn depth() -> Int { 0 }

  fn decode(
    input: [u8],
    model: Model,
    reader: Reader,
    frames: Size,
    _parts: PartCount,
    edit readings: [i32],
  ) -> Size? {
    decode_part(input, model, reader, frames, edit readings)
  }
}

OnePartAnd<Later: InParts> is InParts {
  spec fn depth() -> Int { 1 + Later.depth() }

  // Leaves the first part to another core, and skims it to find the state that the next one starts
  // in. Handing over the values themselves was slower than restoring them twice.
  fn decode(
    input: [u8],
    model: Model,
    reader: Reader,
    frames: Size,
    parts: PartCount,
    edit readings: [i32],
  ) -> Size? {
    first = first_part(frames, parts)
    if parts == 1 or first == 0 {
      return decode_part(input, model, reader, frames, edit readings)
    }

    proof parts_can_be_filled(reader.place, frames, readings.size, first)
    (end, middle) = readings.edit_split(first * model.sensor.channels, (early, late) => {
      parallel.both_complete(
        () => {
          ahead = try reader.skimmed(input, first)
          Later.decode(input, model, ahead, frames - first, parts - 1, edit late)
        },
        () => decode_part(input, model, reader, first, edit early),
      )
    })

    proof parts_join(reader.place, first, frames, readings, middle, end)
    if middle is none { none } else { end }
  }
}

fn first_part(frames: Size, parts: PartCount) -> Size {
  claim result <= frames and result % strip_frames == 0

  (frames / parts).round_down(strip_frames)
}

fn decode_part(
  input: [u8],
  model: Model,
  reader: Reader,
  frames: Size,
  edit readings: [i32],
) -> Size? {
  proved require reader.can_fill(input, model, frames, readings.size)

  claim reader.place.is_decoded(frames, readings, result)
  claim never panics
  claim terminates

  (channels, center) = (model.sensor.channels, model.sensor.center())
  var decoder = Decoder(reader), done = 0
  while done < frames {
    invariant 0 <= done <= frames and (done == frames or done % strip_frames == 0)
    invariant decoder.reader.is_ready() and decoder.reader.place == reader.place.after(done)
    invariant reader.place.is_decoded(done, readings[..done * channels], decoder.reader.at)

    count = min(strip_frames, frames - done)
    spec (middle, earlier) = (decoder.reader.at, readings[..done * channels])
    if not decoder.next(input, model, count) { return none }
    store(
      decoder.joints[..count * channels],
      center,
      edit readings[done * channels..][..count * channels],
    )
    prove readings[..(done + count) * channels]
      == earlier + readings_of(decoder.joints[..count * channels], center)
    proof parts_join(
      reader.place,
      done,
      done + count,
      readings[..(done + count) * channels],
      middle,
      decoder.reader.at,
    )
    done += count
  }

  decoder.reader.at
}

// Does the same, onto an empty list.
fn decode_onto(
  input: [u8],
  model: Model,
  take reader: Reader,
  frames: Size,
  edit readings: List<i32>,
) -> Size? {
  spec place = old reader.place

  proved require readings.is_empty()
    and reader.can_fill(input, model, frames, frames * model.sensor.channels)

  claim place.is_decoded(frames, readings, result)
  claim never panics
  claim terminates

  (channels, center) = (model.sensor.channels, model.sensor.center())
  var decoder = Decoder(reader), done = 0
  while done < frames {
    invariant 0 <= done <= frames and (done == frames or done % strip_frames == 0)
    invariant decoder.reader.is_ready()
      and decoder.reader.place == place.after(done)
      and readings.size == done * channels

    count = min(strip_frames, frames - done)
    spec middle = decoder.reader.at
    if not decoder.next(input, model, count) { return none }
    append(decoder.joints[..count * channels], center, edit readings)
    proof parts_join(place, done, done + count, readings, middle, decoder.reader.at)
    done += count
  }

  decoder.reader.at
}

// `joints` has the latest strip's readings, less their center.
type Decoder { reader: Reader, strips: List<Strip>, joints: List<i16> }
  claim @strips.size == run * @reader.latest.size

fn Decoder.new(take reader: Reader) -> Decoder {
  Decoder { strips: List.filled(reader.channels.round_up(run), empty_strip), reader, joints: [] }
}

fn Decoder.next(edit self, input: [u8], model: Model, frames: StripFrames) -> Bool {
  spec place = old @reader.place
  spec size = frames * model.sensor.channels

  proved require @reader.is_ready() and place.has(input, model) and place.has_frames(frames)

  claim if result {
    @reader.place == place.after(frames)
      and size <= @joints.size
      and place.is_decoded(frames, readings_of(@joints[..size], model.sensor.center()), @reader.at)
  }

  claim never panics
  claim terminates

  if not @reader.read_strip(input, frames, edit @strips) { return false }
  spec motions = @strips
  rotations.combine(model, edit @strips, frames.ceil_div(block_frames))
  @joints.grow_to(frames.round_up(lanes) * model.sensor.channels, 0)
  if not interleave(model.sensor, @strips, frames, edit @joints) { return false }
  proof strip_is_decoded(
    place,
    frames,
    motions,
    @strips,
    readings_of(@joints[..size], model.sensor.center()),
  )
  true
}

// Where the next block starts, and the transposed tile that each group of channels ended with.
type Reader {
  at: Size = 0,
  channels: ChannelCount,
  latest: List<Tile>,
  place: ProofOnly<BlockPlace>,
} where latest.size == (channels + 7) / run

// Whether a reader has all that it needs to start at its place.
spec fn Reader.is_ready(self) -> Bool {
  opaque
  @channels == @place.model.sensor.channels
    and @place.is_sound()
    and @at == @place.blocks.start_of(@place.block)
    and every index in 0..@latest.size { @place.has_history(index, @latest[index]) }
}

fn Reader.new(first_values: [i32], place: ProofOnly<BlockPlace>) -> Reader {
  require 1 <= first_values.size <= max_channels
  proved require place.is_sound()
    and place.block == 0
    and place.blocks.first_values == numbers(first_values)

  claim result.place == place and result.is_ready()

  latest =
    List.filled_by((first_values.size + 7) / run, index => first_tile(first_values, index, place))
  Reader { channels: first_values.size, latest, place }
}

fn first_tile(first_values: [i32], index: Size, place: ProofOnly<BlockPlace>) -> Tile {
  proved require place.is_sound()
    and place.block == 0
    and place.blocks.first_values == numbers(first_values)

  claim place.has_history(index, result)

  tile = [vector_of(lane => i16.wrap(first_values.get(index * run + lane % run) else 0)); run]

  tile
}

// The reader that some whole strips would leave, if they can be decoded.
simd fn Reader.skimmed(self, input: [u8], frames: Size) -> Reader? {
  proved require @is_ready() and @place.blocks.input == input
  proved require @place.has_frames(frames) and frames % strip_frames == 0

  claim if result is some(ahead) { ahead.place == @place.after(frames) and ahead.is_ready() }
  claim never panics
  claim terminates

  var scratch = Scratch(), group = ResidualGroup {}, at = @at, latest = copy @latest
  for block in 0..frames / block_frames {
    spec place = BlockPlace { ..@place, block: @place.block + block }

    invariant latest.size == @latest.size and is_between_groups(place, 0, at, latest)

    for index in 0..latest.size {
      invariant latest.size == @latest.size and is_between_groups(place, index, at, latest)

      size = min(run, @channels - index * run)
      at = try read_group(input, at, size, block_frames, edit scratch, edit group)
      var state = State(group, latest[index])
      if not state.has_room() { return none }
      proof group_is_ready(place, index, group, latest[index], state)
      _ = state.restore(group, block_frames, 0, proof_only(place.rows(index)))
      store_tile(
        state.restore(group, block_frames, 1, proof_only(place.rows(index))),
        edit latest[index],
      )
      proof last_tile_is_history(place, index, latest[index])
    }
  }

  Reader { at, channels: @channels, latest, place: proof_only(@place.after(frames)) }
}

// Reads the next blocks' motions into a strip for each channel, and pads their last block with
// zeros.
simd fn Reader.read_strip(
  edit self,
  input: [u8],
  frames: StripFrames,
  edit strips: [Strip],
) -> Bool {
  spec start = old @place

  require strips.size == run * @latest.size
  proved require @is_ready() and start.blocks.input == input and start.has_frames(frames)

  claim @channels == old @channels
  claim if result {
    @place == start.after(frames)
      and @is_ready()
      and start.blocks.are_valid(start.block, @place.block)
      and start.has_vectors(strips, strips.size, 0, 2 * blocks_for(frames))
  }

  claim never panics
  claim terminates

  var scratch = Scratch(), group = ResidualGroup {}, at = @at
  for block in 0..(frames + 63) / block_frames {
    spec place = BlockPlace { ..start, block: start.block + block }

    invariant is_between_groups(place, 0, at, @latest)
      and start.blocks.are_valid(start.block, place.block)
    invariant start.has_vectors(strips, strips.size, 0, 2 * block)

    count = min(block_frames, frames - block * block_frames)
    prove count == place.blocks.count(place.block)
    for index in 0..@latest.size {
      invariant is_between_groups(place, index, at, @latest) and place.has_valid_groups(index)

      // A full block gets its own copy of the code, in which the count is a constant.
      size = min(run, @channels - index * run)
      end = if count == block_frames {
        read_group(input, at, size, block_frames, edit scratch, edit group)
      } else {
        read_group(input, at, size, count, edit scratch, edit group)
      }

      at = end else return false
      state = State(group, @latest[index])
      if not state.has_room() { return false }
      proof group_is_ready(place, index, group, @latest[index], state)
      restore_group(
        state,
        group,
        count,
        block,
        proof_only(place),
        proof_only(index),
        edit @latest[index],
        edit strips.chunk(index, run),
      )
    }
  }

  @at = at
  @place = proof_only(start.after(frames))
  if frames % block_frames != 0 { pad(frames, proof_only(start), edit strips) }
  true
}

// Restores a group into one block of its strips.
inline fn restore_group(
  start: State,
  group: ResidualGroup,
  count: FrameCount,
  block: Int,
  place: ProofOnly<BlockPlace>,
  index: ProofOnly<Int>,
  edit latest: Tile,
  edit strips: [Strip],
) {
  require strips.size == run, 0 <= block < rotations.strip_blocks
  proved require place.is_sound() and index >= 0 and is_ready(start, group, place.rows(index), 0)
  proved require count == place.blocks.count(place.block)

  claim place.next().has_history(index, latest)
  claim every channel in 0..run {
    every at in 0..2 * block + 2 {
      if at < 2 * block {
        strips[channel][at] == old strips[channel][at]
      } else {
        matches(
          strips[channel][at],
          place.blocks,
          index * run + channel,
          place.frame() + (at - 2 * block) * lanes,
        )
      }
    }
  }

  var state = start
  early = state.restore(group, count, 0, proof_only(place.rows(index)))
  store_rows(by_channel(early, place, index, proof_only(0)), 2 * block, edit strips)
  late = state.restore(group, count, 1, proof_only(place.rows(index)))
  store_tile(late, edit latest)
  proof last_tile_is_history(place, index, latest)
  store_rows(by_channel(late, place, index, proof_only(1)), 2 * block + 1, edit strips)
}

inline fn by_channel(
  values: Tile,
  place: ProofOnly<BlockPlace>,
  index: ProofOnly<Int>,
  half: ProofOnly<Int>,
) -> Tile {
  proved require place.is_sound()
    and index >= 0
    and 0 <= half < 2
    and place.has_tile(index, half, values)

  claim every channel in 0..run {
    matches(result[channel], place.blocks, index * run + channel, place.frame() + half * lanes)
  }

  rows = transposed(values)
  prove every channel in 0..run {
    matches(rows[channel], place.blocks, index * run + channel, place.frame() + half * lanes)
  } by {
    restored_values_match(place, index, half, values, channel, rows[channel])
  }

  rows
}

inline fn pad(frames: StripFrames, place: ProofOnly<BlockPlace>, edit strips: [Strip]) {
  require frames % block_frames != 0
  proved require place.has_frames(frames)
    and place.has_vectors(strips, strips.size, 0, 2 * blocks_for(frames))

  claim place.has_vectors(strips, strips.size, 0, 2 * blocks_for(frames))

  used = i16(frames % lanes)
  for channel in 0..strips.size {
    last = strips[channel][frames / lanes]
    padded = vector_of(lane => if i16(lane) < used { last[lane] } else { 0 })
    strips[channel][frames / lanes] = padded
    if frames % block_frames < lanes { strips[channel][frames / lanes + 1] = vectors.zeros }
  }
}
