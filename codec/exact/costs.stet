// Defines the bytes that each of a recording's channels takes, which is what training measures.

import leb128

import ../model { Rotation }
import ../rows { history }
import ./codes { code_of }
import ./encoding { row_cost }
import ./sources { Source, blocks_for, rotation_turns_its_pair }

pub spec fn first_value_cost(value: Int) -> Int { leb128.encoding(code_of(value)).size }

pub spec fn block_cost(source: Source, channel: Int, block: Int) -> Int {
  if block < blocks_for(source.frames()) { row_cost(source.window(channel, block)) } else { 0 }
}

// A channel's rows in the first few blocks.
pub spec fn blocks_cost(source: Source, channel: Int, blocks: Int) -> Int {
  if blocks <= 0 { return 0 }
  blocks_cost(source, channel, blocks - 1) + block_cost(source, channel, blocks - 1)
}

pub spec fn channel_cost(source: Source, channel: Int) -> Int {
  opaque
  if source.frames() == 0 { return 0 }
  first_value_cost(source.motion(channel, 0))
    + blocks_cost(source, channel, blocks_for(source.frames()))
}

pub spec fn channels_cost(source: Source, channels: Int) -> Int {
  if channels <= 0 {
    0
  } else {
    channels_cost(source, channels - 1) + channel_cost(source, channels - 1)
  }
}

// All of a recording's first values and blocks.
pub spec fn frames_cost(source: Source) -> Int { channels_cost(source, source.sensor.channels) }

// Whether these are what a rotation's two channels would take after it.
pub spec fn are_costs_after(source: Source, rotation: Rotation, sizes: (Size, Size)) -> Bool {
  sizes.0 == channel_cost(source.then(rotation), rotation.first)
    and sizes.1 == channel_cost(source.then(rotation), rotation.second)
}

spec fn move_alike(one: Source, other: Source, channel: Int) -> Bool {
  one.frames() == other.frames() and every frame in -history..one.frames() {
    one.motion(channel, frame) == other.motion(channel, frame)
  }
}

proof fn alike_channels_cost_alike(one: Source, other: Source, channel: Int) {
  require move_alike(one, other, channel)

  claim channel_cost(one, channel) == channel_cost(other, channel)

  prove every block in 0..blocks_for(one.frames()) {
    one.window(channel, block) == other.window(channel, block)
  }
}

pub proof fn other_channels_cost_alike(source: Source, rotation: Rotation, channel: Int) {
  require rotation.second < source.sensor.channels, 0 <= channel < source.sensor.channels

  claim rotation.turns(channel)
    or channel_cost(source.then(rotation), channel) == channel_cost(source, channel)

  if rotation.turns(channel) { return }

  alike_channels_cost_alike(source, source.then(rotation), channel)
}

// A trial stays true when a rotation of two other channels is kept.
pub proof fn trial_stays_true(
  source: Source,
  kept: Rotation,
  tried: Rotation,
  sizes: (Size, Size),
) {
  require kept.second < source.sensor.channels, tried.second < source.sensor.channels
  require not kept.turns(tried.first),
    not kept.turns(tried.second),
    are_costs_after(source, tried, sizes)

  claim are_costs_after(source.then(kept), tried, sizes)

  spec was = source.then(tried)
  spec now = source.then(kept).then(tried)
  prove every frame in -history..source.frames() {
    was.motion(tried.first, frame) == now.motion(tried.first, frame)
      and was.motion(tried.second, frame) == now.motion(tried.second, frame)
  } by {
    rotation_turns_its_pair(source, kept, frame)
  }

  alike_channels_cost_alike(was, now, tried.first)
  alike_channels_cost_alike(was, now, tried.second)
}

pub spec fn saving_in(source: Source, rotation: Rotation, channel: Int) -> Int {
  channel_cost(source, channel) - channel_cost(source.then(rotation), channel)
}

pub proof fn only_the_pair_saves(source: Source, rotation: Rotation, channels: Int) {
  require rotation.second < source.sensor.channels, 0 <= channels <= source.sensor.channels

  claim channels_cost(source, channels) - channels_cost(source.then(rotation), channels)
    == (if rotation.first < channels { saving_in(source, rotation, rotation.first) } else { 0 })
      + (if rotation.second < channels { saving_in(source, rotation, rotation.second) } else { 0 })
  decreases channels

  if channels == 0 { return }
  only_the_pair_saves(source, rotation, channels - 1)
  other_channels_cost_alike(source, rotation, channels - 1)
}
