// Encodes a recording's blocks in 16 bits, a strip at a time.

import leb128
import parallel

import ../format { all_zero_mark, checksum_size, write_row }
import ../model { Model }
import ../rows { block_frames, history }
import ../sensor { Sensor, are_valid }
import ./planning { Codes, Plans, plan, widened_rows, window_size }
import ./rotations { Strip, StripFrames, empty_strip, is_sure_to_fit, strip_blocks, strip_frames }
import ./row_writer { row_room, write_codes }
import ./vectors { Vector, lanes, run, runs_transposed, transposed, vector_of, zeros }

// A long recording is encoded in parts of about this many readings, on several cores. Only a batch
// of them is held at a time.
const part_readings = 1 << 16
const batch_parts = 16

// Writes each channel's first value and then the blocks.
pub fn encode(
  model: Model,
  readings: [i32],
  edit output: List<u8>,
  part_size: Size = part_readings,
) {
  proved require are_valid(model.sensor, readings)
  proved require is_sure_to_fit(model.sensor, model.rotations)

  size = part_size.round_up(strip_frames * model.sensor.channels)
  for done in 0..readings.size by batch_parts * size {
    batch = min(batch_parts * size, readings.size - done)
    pieces = parallel.filled_by(batch.ceil_div(size), part => {
      start = done + part * size
      encode_part(model, readings[..min(start + size, readings.size)], start)
    })

    // The rest will probably take no more bytes a reading than the first batch, and an eighth.
    if done == 0 {
      bytes = pieces.sum(piece => piece.size)
      rest = (readings.size - batch).ceil_div(batch) * (bytes + bytes / 8)
      output.reserve_exact(bytes + rest + checksum_size)
    }

    for piece in pieces { output.extend(piece) }
  }
}

// Encodes the readings from `start` on, which is the start of a strip.
fn encode_part(model: Model, readings: [i32], start: Size) -> List<u8> {
  proved require is_sure_to_fit(model.sensor, model.rotations)

  channels = model.sensor.channels
  strip_size = strip_frames * channels
  var writer = Writer(model.sensor)
  if start > 0 { writer.load(model, readings[start - strip_size..start]) }

  for at in start..readings.size by strip_size {
    strip = readings[at..].first_items(strip_size)
    writer.load(model, strip)
    if at == 0 { writer.start_recording(channels) }
    writer.write(channels, strip.size / channels)
  }

  take writer.output
}

// A strip of eight channels is planned at once. Run `r` of each vector in its window is block `r`.
data Group { window: [Vector; window_size], plans: Plans }

// The strips hold first joints, then motions, and then their codes.
type Writer { strips: List<Strip>, groups: List<Group>, output: List<u8> = [] }

fn Writer.new(sensor: Sensor) -> Writer {
  plans = Plans { fits: zeros, predictors: zeros, low_bits: zeros, sizes: zeros }
  Writer {
    strips: List.filled(sensor.channels.round_up(run), empty_strip),
    groups: List.filled(sensor.channels.ceil_div(run), Group {
      window: [zeros; window_size],
      plans,
    }),
  }
}

// Moves on to the next strip of readings.
fn Writer.load(edit self, model: Model, readings: [i32]) {
  proved require is_sure_to_fit(model.sensor, model.rotations)

  frames = readings.size / model.sensor.channels
  load_strips(model.sensor, readings, edit @strips)
  rotations.separate(model, edit @strips, frames.ceil_div(block_frames))
  for index, edit group in @groups { fill_window(@strips.chunk(index, run), edit group.window) }
}

// Writes the first values, and makes them the history of the first block.
fn Writer.start_recording(edit self, channels: Size) {
  for channel in 0..channels {
    value = @strips[channel][0][0]
    leb128.put_zigzag(edit @output, value)
    for frame in 0..history { @groups[channel / run].window[frame][channel % run] = value }
  }
}

simd fn Writer.write(edit self, channels: Size, frames: StripFrames) {
  counts = vector_of(lane => (i16(frames) - i16(lane / run * block_frames)).clamp(0, block_frames))
  var codes: Codes = [[0; lanes]; block_frames]
  for index, edit group in @groups {
    group.plans = plan(group.window, counts, edit codes)
    spread_codes(codes, edit @strips.chunk(index, run))
  }

  // Rows are written over a margin of zeros, which is cut off at the end.
  var at = @output.size
  for block in 0..frames.ceil_div(block_frames) {
    count = min(block_frames, frames - block * block_frames)
    for channel in 0..channels {
      group = @groups[channel / run]
      lane = block * run + channel % run
      if group.plans.fits[lane] == 0 {
        (before, row) = widened_rows(group.window, lane)
        @output.truncate(at)
        write_row(before, row, count, edit @output)
        at = @output.size
        continue
      }

      if at + 1 + row_room > @output.size { @output.grow_to(at + 16 * row_room, 0) }
      low_bits = group.plans.low_bits[lane]
      @output[at] = u8(32 * group.plans.predictors[lane] + low_bits)
      if low_bits != all_zero_mark {
        strip = @strips[channel]
        edit target = @output[at + 1..][..row_room]
        write_codes(strip[2 * block], strip[2 * block + 1], count, low_bits, edit target)
      }

      at += group.plans.sizes[lane]
    }
  }

  @output.truncate(at)
}

// Fills the strips with the readings, less their center. What follows them is unspecified.
simd fn load_strips(sensor: Sensor, readings: [i32], edit strips: [Strip]) {
  require strips.size >= sensor.channels, readings.size <= strip_frames * sensor.channels

  (channels, center) = (sensor.channels, sensor.center())
  frames = readings.size / channels
  vectors = if channels < run { 0 } else { frames / lanes }
  for index in 0..vectors {
    source = readings[index * lanes * channels..][..lanes * channels]

    // If the last group isn't full, it overlaps the one before.
    for group in 0..(channels + 7) / run {
      first = min(group * run, channels - run)
      var tile = [zeros; run]
      for i in 0..run {
        var wide = [i32(0); lanes]
        for r in 0..4 {
          frame = source[(r * run + i) * channels + first..][..run]
          for lane in 0..run { wide[r * run + lane] = frame[lane] }
        }

        tile[i] = vector_of(lane => i16.wrap(wide[lane] -% center))
      }

      rows = transposed(tile)
      for channel in 0..run { strips[first + channel][index] = rows[channel] }
    }
  }

  for frame in vectors * lanes..frames {
    for channel, reading in readings[frame * channels..][..channels] {
      strips[channel][frame / lanes][frame % lanes] = i16(reading - center)
    }
  }
}

// Lays eight strips out for planning. The window's old contents give the first block its history.
simd fn fill_window(strips: [Strip], edit window: [Vector; window_size]) {
  require strips.size == run

  for frame in 0..history { window[frame] = window[block_frames + frame] }
  for half in 0..2 {
    var tiles = [[zeros; run]; 4]
    for channel in 0..run {
      var blocks = [zeros; 4]
      for block in 0..strip_blocks { blocks[block] = strips[channel][2 * block + half] }
      swapped = runs_transposed(blocks)
      for r in 0..4 { tiles[r][channel] = swapped[r] }
    }

    for r in 0..4 {
      frames = transposed(tiles[r])
      for i in 0..run { window[history + half * lanes + r * run + i] = frames[i] }
    }
  }

  for frame in 0..history {
    earlier = vector_of(lane => window[frame][lane])
    later = vector_of(lane => window[block_frames + frame][lane])
    window[frame] =
      vector_of(lane => if lane < run { earlier[3 * run + lane] } else { later[lane - run] })
  }
}

// Lays codes out as `fill_window` found their values.
inline fn spread_codes(codes: Codes, edit strips: [Strip]) {
  require strips.size == run

  for half in 0..2 {
    var tiles = [[zeros; run]; 4]
    for r in 0..4 {
      var frames = [zeros; run]
      for i in 0..run {
        frames[i] = vector_of(lane => i16.wrap(codes[half * lanes + r * run + i][lane]))
      }

      rows = transposed(frames)
      for channel in 0..run { tiles[r][channel] = rows[channel] }
    }

    for channel in 0..run {
      var runs = [zeros; 4]
      for r in 0..4 { runs[r] = tiles[r][channel] }
      blocks = runs_transposed(runs)
      for block in 0..strip_blocks { strips[channel][2 * block + half] = blocks[block] }
    }
  }
}
