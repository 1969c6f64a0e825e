// Holds a training recording in 32 bits, as each channel's row from each block.

import leb128
import parallel

import ../exact/costs { are_costs_after, channel_cost }
import ../exact/encoding
import ../exact/sources {
  Source, blocks_for, frames_in, motion_is_bounded, rotation_turns_its_pair, window_is_bounded,
}
import ../exact/windows
import ../lifting
import ../model { Rotation }
import ../prediction
import ../row_format { first_value_size, row_size }
import ../rows { Row, block_frames, max_magnitude }
import ../sensor { Sensor, are_valid }

pub type Tracks { frames: Size, channels: List<List<Row>>, pub readonly source: ProofOnly<Source> }
  claim @source.is_valid() and @frames == @source.frames() and @frames <= 1 << 48
  claim @channels.size == @source.sensor.channels
  claim every channel in 0..@channels.size { holds(@channels[channel], @source, channel) }

// Whether the rows have exactly one channel's motions.
spec fn holds(rows: [Row], source: Source, channel: Int) -> Bool {
  rows.size == blocks_for(source.frames()) and starts(rows, source, channel)
}

spec fn starts(rows: [Row], source: Source, channel: Int) -> Bool {
  every block in 0..rows.size {
    every frame in 0..frames_in(block, source.frames()) {
      rows[block][frame] == source.motion(channel, block * block_frames + frame)
    }
  }
}

pub fn Tracks.new(sensor: Sensor, readings: [i32]) -> Tracks {
  proved require are_valid(sensor, readings)

  spec source = Source { sensor, rotations: [], readings }

  claim result.source == source
  claim never panics
  claim terminates

  frames = readings.size / sensor.channels
  var channels = List.filled(sensor.channels, List<Row>()), block = sensor.empty_block()
  for index in 0..frames.ceil_div(block_frames) {
    invariant every channel in 0..channels.size {
      channels[channel].size == index and starts(channels[channel], source, channel)
    }

    first = index * block_frames
    count = min(block_frames, frames - first)
    sensor.load_block(sensor.some_frames(readings, first, count), edit block)

    for channel, row in block { channels[channel].push(row) }
  }

  Tracks { frames, channels, source: proof_only(source) }
}

pub fn Tracks.sizes(self) -> List<Size> {
  claim result.size == @source.sensor.channels
  claim every channel in 0..result.size { result[channel] == channel_cost(@source, channel) }
  claim never panics
  claim terminates

  parallel.filled_by(@channels.size, channel => @size_of(channel))
}

fn Tracks.size_of(self, channel: Size) -> Size {
  require channel < @channels.size

  claim result == channel_cost(@source, channel)
  claim never panics
  claim terminates

  track_size(@channels[channel], @frames, @source, proof_only(channel))
}

pub fn Tracks.sizes_after(self, rotation: Rotation) -> (Size, Size) {
  proved require rotation.second < @source.sensor.channels and @source.then(rotation).is_valid()

  claim are_costs_after(@source, rotation, result)
  claim never panics
  claim terminates

  var first = copy @channels[rotation.first], second = copy @channels[rotation.second]
  rotate_channels(edit first, edit second, rotation, @source)
  after: ProofOnly<Source> = proof_only(@source.then(rotation))
  (
    track_size(first, @frames, after, proof_only(Int(rotation.first))),
    track_size(second, @frames, after, proof_only(Int(rotation.second))),
  )
}

pub fn Tracks.rotate(edit self, rotation: Rotation) {
  proved require rotation.second < @source.sensor.channels and @source.then(rotation).is_valid()

  claim @source == (old @source).then(rotation)
  claim never panics
  claim terminates

  source = @source
  @channels.edit_two(rotation.first, rotation.second, (first, second) => {
    rotate_channels(edit first, edit second, rotation, source)
  })

  @source = proof_only(source.then(rotation))
  prove every channel in 0..@channels.size {
    every frame in 0..@frames {
      rotation.turns(channel) or @source.motion(channel, frame) == source.motion(channel, frame)
    }
  }
}

fn track_size(
  rows: [Row],
  frames: Size,
  source: ProofOnly<Source>,
  channel: ProofOnly<Int>,
) -> Size {
  proved require source.is_valid() and frames == source.frames() and frames <= 1 << 48
  proved require holds(rows, source, channel)

  claim result == channel_cost(source, channel)
  claim never panics
  claim terminates

  prove every block in 0..rows.size {
    window_in(rows, frames, block) == source.window(channel, block)
  }

  prove every block in 0..rows.size { window_in(rows, frames, block).is_within(max_magnitude) } by {
    window_is_bounded(source, channel, block)
  }

  channel_size(rows, frames)
}

fn rotate_channels(
  edit first: [Row],
  edit second: [Row],
  rotation: Rotation,
  source: ProofOnly<Source>,
) {
  proved require source.is_valid() and rotation.second < source.sensor.channels
  proved require holds(first, source, rotation.first) and holds(second, source, rotation.second)

  spec after = source.then(rotation)

  claim holds(first, after, rotation.first) and holds(second, after, rotation.second)
  claim never panics
  claim terminates

  for block in 0..first.size {
    invariant starts(first[..block], after, rotation.first)
      and starts(second[..block], after, rotation.second)

    lifting.rotate_rows(edit first[block], edit second[block], rotation.angle)
    prove every frame in 0..frames_in(block, source.frames()) {
      first[block][frame] == after.motion(rotation.first, block * block_frames + frame)
        and second[block][frame] == after.motion(rotation.second, block * block_frames + frame)
    } by {
      spec at = block * block_frames + frame
      motion_is_bounded(source, rotation.first, at)
      motion_is_bounded(source, rotation.second, at)
      lifting.rotation_is_exact(old first[block][frame], old second[block][frame], rotation.angle)
      rotation_turns_its_pair(source, rotation, at)
    }
  }
}

// The bytes that `encode` spends on one channel, given its row from each block.
pub fn channel_size(rows: [Row], frames: Size) -> Size {
  require rows.size == frames.ceil_div(block_frames), frames <= 1 << 48
  proved require every block in 0..rows.size {
    window_in(rows, frames, block).is_within(max_magnitude)
  }

  claim result
    == if frames == 0 {
      0
    } else {
      costs.first_value_cost(rows[0][0]) + rows_cost(rows, frames, rows.size)
    }

  claim never panics
  claim terminates

  if frames == 0 { return 0 }
  var size = first_value_size(rows[0][0]), before = [rows[0][0]; block_frames]
  for index, row in rows {
    invariant size <= leb128.max_size + index * encoding.max_row_cost
      and before == row_before(rows, index)

    size += row_size(before, row, min(block_frames, frames - index * block_frames))
    before = row
  }

  size
}

spec fn row_before(rows: [Row], block: Int) -> Row {
  require rows.size > 0, 0 <= block <= rows.size

  if block == 0 { [rows[0][0]; block_frames] } else { rows[block - 1] }
}

pub spec fn window_in(rows: [Row], frames: Int, block: Int) -> windows.Window {
  require 0 <= block < rows.size, rows.size == blocks_for(frames)

  prediction.window_of(row_before(rows, block), rows[block], frames_in(block, frames))
}

pub spec fn rows_cost(rows: [Row], frames: Int, blocks: Int) -> Int {
  require blocks <= rows.size, rows.size == blocks_for(frames)

  if blocks <= 0 { return 0 }
  rows_cost(rows, frames, blocks - 1) + encoding.row_cost(window_in(rows, frames, blocks - 1))
}
