// Encodes a recording's blocks in 16 bits, a strip at a time.

part strip_layout

import parallel

import ../damage { checksum_size }
import ../exact/blocks as exact {
  blocks_bytes, blocks_join, first_values_bytes, frames_bytes, rows_bytes,
}
import ../exact/encoding { best_residuals, row_bytes, row_can_be_coded }
import ../exact/sources { Source, blocks_for, frames_in, source_of, window_is_bounded }
import ../exact/windows { Window }
import ../model { Model }
import ../row_format { write_first_value, write_row }
import ../row_header { all_zero_field, header_of_fields }
import ../rows { FrameCount, block_frames, history }
import ../sensor { ChannelCount, Sensor, are_valid }
import ./planning { Codes, Plans, is_plan_of, lane_of, plan, widened_rows, window_size }
import ./rotations {
  Strip, StripFrames, empty_strip, frame_of, store_rows, strip_blocks, strip_frames, value_of,
}
import ./row_writer { are_codes_of, row_room, write_codes }
import ./vectors {
  Tile, Vector, lanes, narrow_limit, run, runs_transposed, transposed, vector_of, zeros,
}

// A long recording is encoded in parts of about this many readings, on several cores. Only a batch
// of them is held at a time.
const part_readings = 1 << 16
const batch_parts = 16

// Writes each channel's first value and then the blocks.
pub fn encode(
  model: Model,
  readings: [i32],
  edit output: List<u8>,
  part_size: Size = part_readings,
) {
  spec source = source_of(model, readings)

  require 1 <= part_size <= part_readings
  proved require source.is_narrow()

  claim output == old output + frames_bytes(source)
  claim never panics
  claim terminates

  strips = (readings.size / model.sensor.channels).ceil_div(strip_frames)
  part_strips = part_size.ceil_div(strip_frames * model.sensor.channels)
  var done = 0
  while done < strips {
    invariant 0 <= done <= strips and output == old output + strips_bytes(source, 0, done)

    end = min(done + batch_parts * part_strips, strips)
    pieces = parallel.filled_by((end - done).ceil_div(part_strips), part => {
      start = done + part * part_strips
      encode_part(model, readings, start, min(start + part_strips, end))
    })

    if done == 0 {
      output.reserve_exact(likely_size(pieces, (strips - end).ceil_div(end)))
    }

    for part, piece in pieces {
      invariant output == old output + strips_bytes(source, 0, min(done + part * part_strips, end))

      spec middle = done + part * part_strips
      proof blocks_join(
        source,
        0,
        strip_blocks * middle,
        strip_blocks * min(middle + part_strips, end),
      )
      output.extend(piece)
    }

    done = end
  }
}

// Each later batch will probably take no more bytes than the first, and an eighth.
fn likely_size(first_batch: [List<u8>], later_batches: Size) -> Int {
  require first_batch.size <= batch_parts

  claim never panics
  claim terminates

  bytes = first_batch.sum(piece => piece.size)
  Int(later_batches).saturating_mul(bytes + bytes / 8).saturating_add(bytes + checksum_size)
}

spec fn strips_bytes(source: Source, start: Int, end: Int) -> [u8] {
  blocks_bytes(source, strip_blocks * start, strip_blocks * end)
}

// Encodes the strips from `start` up to `end`.
fn encode_part(model: Model, readings: [i32], start: Size, end: Size) -> List<u8> {
  spec source = source_of(model, readings)

  proved require source.is_narrow() and start < end and (end - 1) * strip_frames < source.frames()

  claim result == strips_bytes(source, start, end)
  claim never panics
  claim terminates

  channels = model.sensor.channels
  var writer = Writer(channels), output = List<u8>()
  if start > 0 { writer.load(model, readings, start - 1, strip_frames) }

  for strip in start..end {
    // The earlier strips are written, and the writer holds the last of them as this one's history.
    invariant writer.channels == channels and output == strips_bytes(source, start, strip)
    invariant strip == 0 or writer.holds(StripPlace { source, strip: strip - 1 }, 0)

    spec place = StripPlace { source, strip }
    frames = min(strip_frames, readings.size / channels - strip * strip_frames)
    writer.load(model, readings, strip, frames)
    if strip == 0 { writer.start_recording(proof_only(source), edit output) }
    writer.plan(frames, proof_only(place))
    writer.write(frames, proof_only(place), edit output)
    proof strip_is_its_blocks(place)
    proof blocks_join(
      source,
      strip_blocks * start,
      strip_blocks * strip,
      strip_blocks * (strip + 1),
    )
  }

  output
}

// A strip of eight channels is planned at once. Run `r` of each vector in its window is block `r`.
data PlannedGroup { window: [Vector; window_size], plans: Plans }

// The strips hold first joints, then motions, and then their codes.
type Writer { channels: ChannelCount, strips: List<Strip>, groups: List<PlannedGroup> }
  claim @groups.size == (@channels + 7) / run and @strips.size == run * @groups.size

fn Writer.new(channels: ChannelCount) -> Writer {
  plans = Plans { fits: zeros, predictors: zeros, low_bits: zeros, sizes: zeros }
  Writer {
    channels,
    strips: List.filled(channels.round_up(run), empty_strip),
    groups: List.filled(channels.ceil_div(run), PlannedGroup {
      window: [zeros; window_size],
      plans,
    }),
  }
}

// Moves on to the next strip of readings.
fn Writer.load(edit self, model: Model, readings: [i32], strip: Size, frames: StripFrames) {
  spec source = source_of(model, readings)
  spec place = StripPlace { source, strip }

  proved require source.is_narrow()
    and @channels == model.sensor.channels
    and frames == place.frames()

  claim @channels == old @channels and @holds(place, 0)
  claim if (old self).holds(StripPlace { source, strip: strip - 1 }, 0) { @holds(place, -history) }
  claim never panics
  claim terminates

  first = strip * strip_frames
  load_strips(model.sensor, model.sensor.some_frames(readings, first, frames), edit @strips)
  prove every frame in 0..frames {
    frame_of(@strips, @channels, frame) == source.joints(first + frame)
  }

  rotations.separate(model, edit @strips, frames.ceil_div(block_frames))
  prove every channel in 0..@channels {
    every frame in 0..frames {
      value_of(@strips[channel], frame) == source.motion(channel, first + frame)
    }
  }

  for index in 0..@groups.size {
    spec earlier = @groups[index].window
    fill_window(@strips.chunk(index, run), edit @groups[index].window)
    proof window_moves_on(@strips.chunk(index, run), earlier, @groups[index].window, place, index)
  }
}

// Writes the first values, and makes them the history of the first block.
fn Writer.start_recording(edit self, source: ProofOnly<Source>, edit output: List<u8>) {
  spec place = StripPlace { source, strip: 0 }

  proved require source.frames() > 0 and @channels == source.sensor.channels and @holds(place, 0)

  claim output == old output + first_values_bytes(source, @channels)
  claim @channels == old @channels and @holds(place, -history)
  claim never panics
  claim terminates

  for channel in 0..@channels {
    invariant output == old output + first_values_bytes(source, channel)

    write_first_value(@groups[channel / run].window[history][channel % run], edit output)
  }

  for index in 0..@groups.size {
    invariant every other in 0..@groups.size {
      holds_group(@groups[other].window, place, other, if other < index { -history } else { 0 })
    }

    repeat_first_frame(edit @groups[index].window)
  }
}

fn repeat_first_frame(edit window: [Vector; window_size]) {
  claim every at in 0..window_size {
    every lane in 0..lanes {
      window[at][lane] == old window[if at < history and lane < run { history } else { at }][lane]
    }
  }

  first = vector_of(lane => window[history][lane])
  for at in 0..history {
    window[at] = vector_of(lane => if lane < run { first[lane] } else { window[at][lane] })
  }
}

// Plans every row, and leaves its codes in the strips.
simd fn Writer.plan(edit self, frames: StripFrames, place: ProofOnly<StripPlace>) {
  proved require place.source.is_narrow() and @channels == place.source.sensor.channels
  proved require frames == place.frames() and @holds(place, -history)

  claim @channels == old @channels and @has_planned(place, @channels)
  claim never panics
  claim terminates

  var codes: Codes = [[0; lanes]; block_frames]
  for index in 0..@groups.size {
    size = min(run, @channels - index * run)
    plan_group(
      edit @groups[index],
      size,
      frames,
      place,
      proof_only(index),
      edit codes,
      edit @strips.chunk(index, run),
    )
  }
}

inline fn plan_group(
  edit group: PlannedGroup,
  size: Int,
  frames: StripFrames,
  place: ProofOnly<StripPlace>,
  index: ProofOnly<Int>,
  edit codes: Codes,
  edit strips: [Strip],
) {
  require strips.size == run, 1 <= size <= run
  proved require place.source.is_narrow() and frames == place.frames()
  proved require index * run + size <= place.source.sensor.channels
    and holds_group(group.window, place, index, -history)

  claim group.window == old group.window
  claim every channel in 0..size {
    every block in 0..blocks_for(frames) {
      is_planned(group, channel, block, strips[channel], place.window(index * run + channel, block))
    }
  }

  counts = vector_of(lane => {
    count = (i16(frames) - i16(lane / run * block_frames)).clamp(0, block_frames)
    if i16(lane % run) < i16(size) { count } else { 0 }
  })

  prove every lane in 0..lanes {
    row = lane_of(group.window, lane, counts[lane])
    counts[lane] == 0
      or (row == place.window(index * run + lane % run, lane / run) and row.is_within(narrow_limit))
  } by {
    lane_is_a_window(group.window, place, index, lane)
  }

  group.plans = plan(group.window, counts, edit codes)
  spread_codes(codes, edit strips)
  prove every channel in 0..size {
    every block in 0..blocks_for(frames) {
      is_planned(group, channel, block, strips[channel], place.window(index * run + channel, block))
    }
  } by {
    spec lane = block * run + channel
    prove lane_of(group.window, lane, counts[lane]) == place.window(index * run + channel, block)
    unfold is_planned(
      group,
      channel,
      block,
      strips[channel],
      place.window(index * run + channel, block),
    )
  }
}

// Rows are written over a margin of zeros, which is cut off at the end.
simd fn Writer.write(
  self,
  frames: StripFrames,
  place: ProofOnly<StripPlace>,
  edit output: List<u8>,
) {
  proved require @channels == place.source.sensor.channels and frames == place.frames()
  proved require @has_planned(place, @channels)

  claim output == old output + place.rows_bytes(blocks_for(frames))
  claim never panics
  claim terminates

  var at: Size = output.size
  for block in 0..frames.ceil_div(block_frames) {
    invariant at <= output.size and output[..at] == old output + place.rows_bytes(block)

    count = min(block_frames, frames - block * block_frames)
    for channel in 0..@channels {
      invariant output[..at]
        == old output
          + place.rows_bytes(block)
          + rows_bytes(place.source, place.block(block), channel)

      spec row = place.window(channel, block)
      write_planned(
        @groups[channel / run],
        channel % run,
        block,
        @strips[channel],
        count,
        proof_only(row),
        edit at,
        edit output,
      )
    }
  }

  output.truncate(at)
}

// Writes a row at `at`, and moves that past it.
inline fn write_planned(
  group: PlannedGroup,
  channel: Int,
  block: Int,
  strip: Strip,
  count: FrameCount,
  row: ProofOnly<Window>,
  edit at: Size,
  edit output: List<u8>,
) {
  require 0 <= channel < run, 0 <= block < strip_blocks
  proved require at <= output.size
    and count == row.values.size
    and is_planned(group, channel, block, strip, row)

  claim at <= output.size and output[..at] == (old output)[..old at] + row_bytes(row)

  lane = block * run + channel
  if group.plans.fits[lane] == 0 {
    (before, values) = widened_rows(group.window, lane)
    output.truncate(at)
    write_row(before, values, count, edit output)
    at = output.size
    return
  }

  proof row_can_be_coded(row)
  if at + 1 + row_room > output.size { output.grow_to(at + 16 * row_room, 0) }
  low_bits = group.plans.low_bits[lane]
  output[at] = header_of_fields(group.plans.predictors[lane], low_bits)
  if low_bits != all_zero_field {
    edit target = output[at + 1..][..row_room]
    write_codes(
      strip[2 * block],
      strip[2 * block + 1],
      count,
      low_bits,
      proof_only(best_residuals(row)),
      edit target,
    )
  }

  at += group.plans.sizes[lane]
}

// Fills the strips with the readings, less their center, and then with zeros.
simd fn load_strips(sensor: Sensor, readings: [i32], edit strips: [Strip]) {
  require strips.size >= sensor.channels, readings.size <= strip_frames * sensor.channels
  proved require are_valid(sensor, readings) and sensor.radius() <= narrow_limit

  claim are_loaded(strips, sensor, readings, sensor.channels, 0, readings.size / sensor.channels)
  claim never panics
  claim terminates

  (channels, center) = (sensor.channels, sensor.center())
  frames = readings.size / channels
  if frames < strip_frames { strips.fill(empty_strip) }
  vectors = if channels < run { 0 } else { frames / lanes }
  for index in 0..vectors {
    source = sensor.some_frames(readings, index * lanes, lanes)

    // If the last group isn't full, it overlaps the one before.
    for group in 0..(channels + 7) / run {
      invariant are_loaded(strips, sensor, readings, channels, 0, index * lanes)
      invariant are_loaded(
        strips,
        sensor,
        readings,
        min(group * run, channels),
        index * lanes,
        (index + 1) * lanes,
      )

      first = min(group * run, channels - run)
      rows = transposed(load_tile(sensor, source, first))

      store_rows(rows, index, edit strips[first..][..run])
    }
  }

  for frame in vectors * lanes..frames {
    invariant are_loaded(strips, sensor, readings, channels, 0, frame)

    values = sensor.some_frames(readings, frame, 1)
    for channel, reading in values {
      strips[channel][frame / lanes][frame % lanes] = i16(reading - center)
    }
  }
}

// The transposed tile of eight channels, from `first` on.
inline fn load_tile(sensor: Sensor, readings: [i32], first: Size) -> Tile {
  require readings.size == lanes * sensor.channels, first + run <= sensor.channels
  proved require are_valid(sensor, readings) and sensor.radius() <= narrow_limit

  claim every i in 0..run {
    every lane in 0..lanes {
      result[i][lane]
        == sensor.reading_in(readings, first + lane % run, lane / run * run + i) - sensor.center()
    }
  }

  center = sensor.center()
  var tile = [zeros; run]
  for i in 0..run {
    var wide = [i32(0); lanes]
    for r in 0..4 {
      invariant every lane in 0..r * run {
        wide[lane] == sensor.reading_in(readings, first + lane % run, lane / run * run + i)
          and sensor.low <= wide[lane] <= sensor.high
      }

      frame = readings[(r * run + i) * sensor.channels + first..][..run]

      for lane in 0..run { wide[r * run + lane] = frame[lane] }
    }

    tile[i] = vector_of(lane => i16.wrap(wide[lane] -% center))
  }

  tile
}

// Lays eight strips out for planning. The window's old contents give the first block its history.
simd fn fill_window(strips: [Strip], edit window: [Vector; window_size]) {
  require strips.size == run

  claim is_filled(window, strips, block_frames) and has_history(window, old window)
  claim never panics
  claim terminates

  for frame in 0..history { window[frame] = window[block_frames + frame] }
  spec start = window
  for half in 0..2 {
    var tiles = [[zeros; run]; 4]
    for channel in 0..run {
      invariant every done in 0..channel {
        every r in 0..4 { is_dealt(tiles[r][done], strips[done], half, r) }
      }

      var blocks = [zeros; 4]
      for block in 0..strip_blocks { blocks[block] = strips[channel][2 * block + half] }
      swapped = runs_transposed(blocks)
      for r in 0..4 { tiles[r][channel] = swapped[r] }
    }

    for r in 0..4 {
      invariant window[..history] == start[..history]
        and is_filled(window, strips, half * lanes + r * run)

      frames = transposed(tiles[r])
      for i in 0..run {
        invariant window[..history] == start[..history]
          and is_filled(window, strips, half * lanes + r * run + i)

        window[history + half * lanes + r * run + i] = frames[i]
      }
    }
  }

  spec filled = window
  for frame in 0..history {
    invariant every done in 0..frame {
      every lane in 0..lanes {
        window[done][lane] == carried_history(filled, old window, done, lane)
      }
    }

    earlier = vector_of(lane => window[frame][lane])
    later = vector_of(lane => window[block_frames + frame][lane])
    window[frame] =
      vector_of(lane => if lane < run { earlier[3 * run + lane] } else { later[lane - run] })
  }
}

// Lays codes out as `fill_window` found their values.
inline fn spread_codes(codes: Codes, edit strips: [Strip]) {
  require strips.size == run

  claim every channel in 0..run {
    every at in 0..2 * strip_blocks { is_spread(strips[channel][at], codes, channel, at) }
  }

  for half in 0..2 {
    invariant every channel in 0..run {
      every at in 0..2 * strip_blocks {
        at % 2 >= half or is_spread(strips[channel][at], codes, channel, at)
      }
    }

    var tiles = [[zeros; run]; 4]
    for r in 0..4 {
      invariant every done in 0..r {
        every channel in 0..run {
          every lane in 0..lanes {
            tiles[done][channel][lane]
              == i16.wrap(codes[half * lanes + done * run + lane % run][lane / run * run + channel])
          }
        }
      }

      var frames = [zeros; run]
      for i in 0..run {
        frames[i] = vector_of(lane => i16.wrap(codes[half * lanes + r * run + i][lane]))
      }

      rows = transposed(frames)
      for channel in 0..run { tiles[r][channel] = rows[channel] }
    }

    for channel in 0..run {
      invariant every other in 0..run {
        every at in 0..2 * strip_blocks {
          if at % 2 < half or (at % 2 == half and other < channel) {
            is_spread(strips[other][at], codes, other, at)
          }
        }
      }

      blocks = channel_blocks(tiles, channel)
      prove every block in 0..strip_blocks {
        is_spread(blocks[block], codes, channel, 2 * block + half)
      } by {
        prove every lane in 0..lanes {
          blocks[block][lane] == i16.wrap(codes[half * lanes + lane][block * run + channel])
        } by {
          prove (block * run + lane % run) % run == lane % run
            and (block * run + lane % run) / run == block
        }
      }

      store_halves(blocks, half, edit strips[channel])
    }
  }
}

inline fn channel_blocks(tiles: [Tile; 4], channel: Int) -> [Vector; strip_blocks] {
  require 0 <= channel < run

  claim every block in 0..strip_blocks {
    every lane in 0..lanes {
      result[block][lane] == tiles[lane / run][channel][block * run + lane % run]
    }
  }

  var runs = [zeros; 4]
  for r in 0..4 { runs[r] = tiles[r][channel] }
  runs_transposed(runs)
}

inline fn store_halves(blocks: [Vector; strip_blocks], half: Int, edit strip: Strip) {
  require 0 <= half < 2

  claim every at in 0..2 * strip_blocks {
    strip[at] == if at % 2 == half { blocks[at / 2] } else { old strip[at] }
  }

  for block in 0..strip_blocks { strip[2 * block + half] = blocks[block] }
}
