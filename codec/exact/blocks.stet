// Defines what the encoder writes for a recording's frames.

import leb128

import ./codes { code_of }
import ./costs { blocks_cost, first_value_cost, frames_cost }
import ./encoding { row_bytes }
import ./sources { Source, blocks_for }

// The first values and all the blocks.
pub spec fn frames_bytes(source: Source) -> [u8] {
  blocks_bytes(source, 0, blocks_for(source.frames()))
}

pub spec fn blocks_bytes(source: Source, start: Int, end: Int) -> [u8] {
  decreases end - start

  if end <= start {
    []
  } else {
    blocks_bytes(source, start, end - 1) + block_bytes(source, end - 1)
  }
}

// The first values go with the first block, and a block past the end has nothing.
pub spec fn block_bytes(source: Source, block: Int) -> [u8] {
  if block >= blocks_for(source.frames()) { return [] }
  rows = rows_bytes(source, block, source.sensor.channels)
  if block == 0 { first_values_bytes(source, source.sensor.channels) + rows } else { rows }
}

pub spec fn first_values_bytes(source: Source, channels: Int) -> [u8] {
  if channels <= 0 { return [] }
  first_values_bytes(source, channels - 1)
    + leb128.encoding(code_of(source.motion(channels - 1, 0)))
}

pub spec fn rows_bytes(source: Source, block: Int, channels: Int) -> [u8] {
  claim result.size >= channels

  if channels <= 0 { return [] }
  rows_bytes(source, block, channels - 1) + row_bytes(source.window(channels - 1, block))
}

pub proof fn first_values_are_a_prefix(source: Source, count: Int, more: Int) {
  require 0 <= count <= more

  claim first_values_bytes(source, count).is_prefix_of(first_values_bytes(source, more))
  decreases more

  if count < more { first_values_are_a_prefix(source, count, more - 1) }
}

pub proof fn blocks_join(source: Source, start: Int, middle: Int, end: Int) {
  require start <= middle <= end

  claim blocks_bytes(source, start, middle) + blocks_bytes(source, middle, end)
    == blocks_bytes(source, start, end)
  claim if middle >= blocks_for(source.frames()) {
    blocks_bytes(source, start, middle) == blocks_bytes(source, start, end)
  }

  decreases end - middle

  if middle < end { blocks_join(source, start, middle, end - 1) }
}

// What training measures a channel at a time is what the encoder writes a block at a time.
pub proof fn cost_is_size(source: Source) {
  claim frames_bytes(source).size == frames_cost(source)

  spec blocks = blocks_for(source.frames())

  prove every count in 0..blocks + 1 {
    blocks_bytes(source, 0, count).size == cost_so_far(source, count, source.sensor.channels)
  } by {
    if count > 0 {
      a_block_adds_its_rows(source, count - 1, source.sensor.channels)
    }
  }
}

// The first few blocks of the first few channels.
spec fn cost_so_far(source: Source, blocks: Int, channels: Int) -> Int {
  if channels <= 0 or blocks <= 0 { return 0 }
  cost_so_far(source, blocks, channels - 1)
    + first_value_cost(source.motion(channels - 1, 0))
    + blocks_cost(source, channels - 1, blocks)
}

proof fn a_block_adds_its_rows(source: Source, block: Int, channels: Int) {
  require 0 <= block < blocks_for(source.frames())

  claim cost_so_far(source, block + 1, channels)
    == cost_so_far(source, block, channels)
      + rows_bytes(source, block, channels).size
      + if block == 0 { first_values_bytes(source, channels).size } else { 0 }
  decreases channels

  if channels > 0 { a_block_adds_its_rows(source, block, channels - 1) }
}
