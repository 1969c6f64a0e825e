// Encodes a recording's blocks in 32 bits, one at a time.

import ../exact/blocks as written { blocks_bytes, first_values_bytes, frames_bytes, rows_bytes }
import ../exact/sources { Source, frames_in, source_of, window_is_bounded }
import ../model { Model, separate }
import ../prediction { window_of }
import ../row_format { write_first_value, write_row }
import ../rows { FrameCount, Row, block_frames, frame_of }
import ../sensor { are_valid }

// Writes the first values and the blocks of any valid readings.
pub fn encode(model: Model, readings: [i32], edit output: List<u8>) {
  proved require are_valid(model.sensor, readings)

  spec source = source_of(model, readings)

  claim output == old output + frames_bytes(source)
  claim never panics
  claim terminates

  sensor = model.sensor
  var block = sensor.empty_block(), before = sensor.empty_block()
  frames = readings.size / sensor.channels
  for index in 0..frames.ceil_div(block_frames) {
    invariant output == old output + blocks_bytes(source, 0, index)
    invariant index == 0 or holds_block(before, source, index - 1)

    count = min(block_frames, frames - index * block_frames)
    load_motions(model, readings, index, count, edit block)
    if index == 0 {
      start_recording(block, proof_only(source), edit before, edit output)
    }

    spec start = output
    for channel, row in block {
      invariant output == start + rows_bytes(source, index, channel)

      prove window_of(before[channel], row, count) == source.window(channel, index)
      proof window_is_bounded(source, channel, index)
      write_row(before[channel], row, count, edit output)
    }

    swap(edit block, edit before)
  }
}

// Whether the rows have exactly the motions in one of a recording's blocks.
spec fn holds_block(block: [Row], source: Source, index: Int) -> Bool {
  every channel in 0..block.size {
    every frame in 0..frames_in(index, source.frames()) {
      block[channel][frame] == source.motion(channel, index * block_frames + frame)
    }
  }
}

fn load_motions(model: Model, readings: [i32], index: Size, count: FrameCount, edit block: [Row]) {
  spec source = source_of(model, readings)

  require block.size == model.sensor.channels
  proved require source.is_valid() and count == frames_in(index, source.frames())

  claim holds_block(block, source, index)
  claim never panics
  claim terminates

  first = index * block_frames
  model.sensor.load_block(model.sensor.some_frames(readings, first, count), edit block)
  prove every frame in 0..count { frame_of(block, frame) == source.joints(first + frame) }
  separate(model, edit block)
}

// Writes the first values, and makes them the history of the first block.
fn start_recording(
  block: [Row],
  source: ProofOnly<Source>,
  edit before: [Row],
  edit output: List<u8>,
) {
  require before.size == block.size
  proved require source.frames() > 0 and holds_block(block, source, 0)

  claim output == old output + first_values_bytes(source, block.size)
    and holds_block(before, source, -1)
  claim never panics
  claim terminates

  for channel, row in block {
    invariant holds_block(before[..channel], source, -1)

    write_first_value(row[0], edit output)
    before[channel].fill(row[0])
  }
}
