// Defines the motions that a recording's blocks stand for.

import ../prediction { Predictor }
import ../row_header { parse_row_header }
import ../rows { FrameCount, block_frames, history, max_magnitude }
import ./bits { byte_at }
import ./reading { Coded }
import ./sources { Source, blocks_for, frames_in }
import ./windows { Predicted, are_within, item }

// The row whose header is at `at`.
pub spec fn coded_at(input: [u8], at: Int, count: FrameCount) -> Coded {
  Coded {
    bytes: input[(at + 1).clamp(0, input.size)..],
    count,
    coding: parse_row_header(byte_at(input, at)).1,
  }
}

// Some rows of one block, which follow each other from `start`.
pub spec data Rows { input: List<u8>, start: Int, count: FrameCount }

pub spec fn Rows.start_of(self, row: Int) -> Int {
  claim result >= @start

  if row <= 0 { return @start }
  at = @start_of(row - 1)
  at + 1 + coded_at(@input, at, @count).size()
}

pub spec fn Rows.is_valid(self, row: Int) -> Bool {
  @start_of(row) < @input.size and coded_at(@input, @start_of(row), @count).is_valid()
}

pub spec fn Rows.predictor(self, row: Int) -> Predictor {
  Predictor.all[byte_at(@input, @start_of(row)) / 32]
}

pub spec fn Rows.residuals(self, row: Int) -> [Int] {
  coded_at(@input, @start_of(row), @count).residuals()
}

// The rows from this one on.
pub spec fn Rows.skip(self, rows: Int) -> Rows { Rows { ..self, start: @start_of(rows) } }

// A recording's blocks, with what its header says about them.
pub spec data Blocks { input: List<u8>, first_values: List<Int>, frames: Int }

pub spec fn Blocks.channels(self) -> Int { @first_values.size }
pub spec fn Blocks.count(self, block: Int) -> FrameCount { max(1, frames_in(block, @frames)) }

pub spec fn Blocks.start_of(self, block: Int) -> Int {
  claim result >= 0

  if block <= 0 { return 0 }
  Rows { input: @input, start: @start_of(block - 1), count: @count(block - 1) }.start_of(
    @channels()
  )
}

pub spec fn Blocks.rows(self, block: Int) -> Rows {
  Rows { input: @input, start: @start_of(block), count: @count(block) }
}

pub spec fn Blocks.row(self, channel: Int, block: Int) -> Predicted {
  opaque

  claim result.predictor == @rows(block).predictor(channel)
  claim result.residuals == @rows(block).residuals(channel)
    and result.residuals.size == @count(block)
  claim result.before.size == history
  decreases block

  before = if block <= 0 {
    range_list(0, history).map(_ => item(@first_values, channel))
  } else {
    earlier = @row(channel, block - 1)
    range_list(0, history).map(at => earlier.value(block_frames - history + at))
  }

  Predicted {
    before,
    predictor: @rows(block).predictor(channel),
    residuals: @rows(block).residuals(channel),
  }
}

// Each channel has its first value in all the frames before the recording.
pub spec fn Blocks.motion(self, channel: Int, frame: Int) -> Int {
  opaque
  if frame < 0 { return item(@first_values, channel) }
  @row(channel, frame / block_frames).value(frame % block_frames)
}

pub proof fn row_has_its_motions(blocks: Blocks, channel: Int, block: Int) {
  require block >= 0

  spec row = blocks.row(channel, block)

  claim every frame in -history..block_frames {
    row.value(frame) == blocks.motion(channel, block * block_frames + frame)
  }

  claim every at in 0..history {
    row.before[at] == blocks.motion(channel, block * block_frames - history + at)
  }
}

// Whether the rows of these blocks are in the format.
pub spec fn Blocks.are_valid(self, start: Int, end: Int) -> Bool {
  every block in start..end {
    every channel in 0..@channels() { @rows(block).is_valid(channel) }
  }
}

// Whether these blocks have exactly the source's motions, and no bytes left over.
pub spec fn Blocks.stand_for(self, source: Source) -> Bool {
  source.is_valid()
    and @frames == source.frames()
    and @channels() == source.sensor.channels
    and @are_valid(0, blocks_for(@frames))
    and @start_of(blocks_for(@frames)) == @input.size
    and are_within(@first_values, max_magnitude)
    and every frame in 0..@frames {
      every channel in 0..@channels() { @motion(channel, frame) == source.motion(channel, frame) }
    }
}
