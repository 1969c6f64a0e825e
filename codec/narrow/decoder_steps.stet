// Proves the argument at the top of decoder.stet. None of this runs.
//
// A part is decoded before anything is known of the parts before it. So each fact here supposes
// that the exact motions in all earlier frames are within `narrow_limit`. Once every reading is
// found to be in range, `decoded_frames_are_exact` goes through the frames in order, and shows that
// they are.

part of decoder

// The start of one of a recording's blocks.
spec data BlockPlace { blocks: Blocks, model: Model, block: Int }

spec fn BlockPlace.is_sound(self) -> Bool {
  @block >= 0
    and is_sure_to_fit(@model.sensor, @model.rotations)
    and @blocks.channels() == @model.sensor.channels
    and are_within(@blocks.first_values, narrow_limit)
}

spec fn BlockPlace.has(self, input: [u8], model: Model) -> Bool {
  @blocks.input == input and @model == model
}

spec fn BlockPlace.frame(self) -> Int { @block * block_frames }
spec fn BlockPlace.next(self) -> BlockPlace { BlockPlace { ..self, block: @block + 1 } }

spec fn BlockPlace.after(self, frames: Int) -> BlockPlace {
  BlockPlace { ..self, block: @block + blocks_for(frames) }
}

// Whether these frames are whole strips, or all that are left.
spec fn BlockPlace.has_frames(self, frames: Int) -> Bool {
  end = @frame() + frames
  end == @blocks.frames or (end < @blocks.frames and frames % strip_frames == 0)
}

spec fn Reader.can_fill(self, input: [u8], model: Model, frames: Int, size: Int) -> Bool {
  @is_ready() and @place.has(input, model) and @place.has_readings(frames, size)
}

spec fn BlockPlace.has_readings(self, frames: Int, size: Int) -> Bool {
  opaque
  @has_frames(frames) and size == frames * @model.sensor.channels
}

proof fn parts_can_be_filled(place: BlockPlace, frames: Int, size: Int, first: Int) {
  require place.has_readings(frames, size), 0 <= first <= frames, first % strip_frames == 0

  spec early = first * place.model.sensor.channels

  claim 0 <= early <= size and place.has_frames(first) and place.has_readings(first, early)
  claim place.after(first).has_readings(frames - first, size - early)
}

spec fn is_narrow_before(blocks: Blocks, end: Int) -> Bool {
  opaque
  every frame in -history..end {
    every channel in 0..blocks.channels() { is_narrow(blocks.motion(channel, frame)) }
  }
}

// ## From the bytes to the strips

spec fn BlockPlace.group_size(self, index: Int) -> Int {
  (@blocks.channels() - index * run).clamp(0, run)
}

spec fn BlockPlace.row(self, index: Int, channel: Int) -> Predicted {
  @blocks.row(index * run + channel, @block)
}

// A group's rows, if their history is narrow enough to say anything about them.
spec fn BlockPlace.rows(self, index: Int) -> [Predicted] {
  opaque

  claim result.size == if is_narrow_before(@blocks, @frame()) { @group_size(index) } else { 0 }
  claim every channel in 0..result.size { result[channel] == @row(index, channel) }

  if not is_narrow_before(@blocks, @frame()) { return [] }
  range_list(0, @group_size(index)).map(channel => @row(index, channel))
}

spec fn BlockPlace.has_history(self, index: Int, tile: Tile) -> Bool {
  opaque
  if @frame() < @blocks.frames and is_narrow_before(@blocks, @frame()) {
    every channel in 0..@group_size(index) {
      history_in(tile, channel) == @row(index, channel).before
    }
  }
}

spec fn BlockPlace.has_tile(self, index: Int, half: Int, tile: Tile) -> Bool {
  rows = @rows(index)
  every channel in 0..rows.size {
    every frame in 0..min(lanes, rows[channel].residuals.size - half * lanes) {
      is_restored(value_in(tile, channel, frame), rows[channel], half * lanes + frame)
    }
  }
}

spec fn BlockPlace.start_of_group(self, index: Int) -> Int {
  @blocks.rows(@block).start_of(min(index * run, @blocks.channels()))
}

spec fn BlockPlace.has_valid_groups(self, count: Int) -> Bool {
  every channel in 0..min(count * run, @blocks.channels()) {
    @blocks.rows(@block).is_valid(channel)
  }
}

// Whether the first few groups of this block have been read.
spec fn is_between_groups(place: BlockPlace, done: Int, at: Int, latest: [Tile]) -> Bool {
  at == place.start_of_group(done) and every index in 0..latest.size {
    if index < done {
      place.next().has_history(index, latest[index])
    } else {
      place.has_history(index, latest[index])
    }
  }
}

proof fn group_is_ready(
  place: BlockPlace,
  index: Int,
  group: ResidualGroup,
  before: Tile,
  state: State,
) {
  spec all = place.blocks.rows(place.block)
  spec own = all.skip(index * run)
  spec size = place.group_size(index)

  require place.is_sound(), place.frame() < place.blocks.frames, index >= 0, size > 0
  require place.has_history(index, before), group.has_rows(own, size)
  require state.starts_after(group, before), every lane in 0..lanes { is_narrow(state.sums[lane]) }

  claim is_ready(state, group, place.rows(index), 0)
    and own.start_of(size) == place.start_of_group(index + 1)
  claim if place.has_valid_groups(index) { place.has_valid_groups(index + 1) }

  prove every channel in 0..size + 1 {
    own.start_of(channel) == all.start_of(index * run + channel)
  }

  spec rows = place.rows(index)
  prove every channel in 0..rows.size { are_within(rows[channel].before, narrow_limit) } by {
    row_has_its_motions(place.blocks, index * run + channel, place.block)
  }

  // With a narrow history, the state that `State.new` gave is the exact one at the block's start.
  start_is_ready(state, group, before, rows)
}

proof fn last_tile_is_history(place: BlockPlace, index: Int, tile: Tile) {
  require place.is_sound(), index >= 0, place.has_tile(index, 1, tile)

  claim place.next().has_history(index, tile)

  spec end = place.next().frame()
  if end >= place.blocks.frames or not is_narrow_before(place.blocks, end) { return }
  prove every channel in 0..place.group_size(index) {
    every at in 0..history {
      history_in(tile, channel)[at] == place.next().row(index, channel).before[at]
    }
  } by {
    row_has_its_motions(place.blocks, index * run + channel, place.block)
    spec (row, frame) = (place.row(index, channel), block_frames - history + at)
    prove is_restored(
      value_in(tile, channel, lanes - history + at),
      place.rows(index)[channel],
      frame,
    )
  }
}

// Whether a vector has a channel's motions from the frame `first` on, wherever they seem narrow.
spec fn matches(vector: Vector, blocks: Blocks, channel: Int, first: Int) -> Bool {
  opaque
  channel >= blocks.channels() or every lane in 0..min(lanes, blocks.frames - first) {
    if is_narrow_before(blocks, first + lane) and is_narrow(vector[lane]) {
      vector[lane] == blocks.motion(channel, first + lane)
    }
  }
}

// Whether the first few strips match, in their vectors from `start` up to `end`.
spec fn BlockPlace.has_vectors(self, strips: [Strip], channels: Int, start: Int, end: Int) -> Bool {
  channels <= strips.size
    and 0 <= start
    and end <= strip_frames / lanes
    and every channel in 0..channels {
      every at in start..end {
        matches(strips[channel][at], @blocks, channel, @frame() + at * lanes)
      }
    }
}

proof fn restored_values_match(
  place: BlockPlace,
  index: Int,
  half: Int,
  tile: Tile,
  channel: Int,
  vector: Vector,
) {
  require place.is_sound(),
    index >= 0,
    0 <= half < 2,
    0 <= channel < run,
    place.has_tile(index, half, tile)
  require every lane in 0..lanes { vector[lane] == value_in(tile, channel, lane) }

  spec (blocks, own, first) = (place.blocks, index * run + channel, place.frame() + half * lanes)

  claim matches(vector, blocks, own, first)

  if own >= blocks.channels() { return }
  row_has_its_motions(blocks, own, place.block)
}

// ## From the strips to the readings

// Whether these joints are in range, and rotate to one frame's motions.
spec fn is_frame(blocks: Blocks, model: Model, frame: Int, joints: [Int]) -> Bool {
  opaque
  sensor = model.sensor
  (every joint in joints { sensor.low <= joint + sensor.center() <= sensor.high })
    and if is_narrow_before(blocks, frame) {
      every channel in 0..sensor.channels {
        blocks.motion(channel, frame) == item(separated(joints, model.rotations), channel)
      }
    }
}

// Whether these are the readings of the next few frames, if decoding them came to an end.
spec fn BlockPlace.is_decoded(self, frames: Int, readings: [i32], end: Size?) -> Bool {
  opaque

  claim if end is none { result }

  at = end else return true
  at == @blocks.start_of(@after(frames).block)
    and @blocks.are_valid(@block, @after(frames).block)
    and readings.size == frames * @model.sensor.channels
    and every frame in 0..frames {
      is_frame(@blocks, @model, @frame() + frame, source_of(@model, readings).joints(frame))
    }
}

proof fn strip_is_decoded(
  place: BlockPlace,
  frames: StripFrames,
  motions: [Strip],
  strips: [Strip],
  readings: [i32],
) {
  spec (model, sensor, channels) = (place.model, place.model.sensor, place.model.sensor.channels)

  require place.is_sound(),
    place.has_frames(frames),
    channels <= strips.size,
    motions.size == strips.size
  require place.has_vectors(motions, motions.size, 0, 2 * blocks_for(frames))
  require interleaving.has_readings(sensor, strips, frames, readings)
  require every frame in 0..frames {
    rotations.is_separated(model, strips, motions, frame, model.rotations.size)
  }

  claim every frame in 0..frames {
    is_frame(place.blocks, model, place.frame() + frame, source_of(model, readings).joints(frame))
  }

  prove every frame in 0..frames {
    is_frame(place.blocks, model, place.frame() + frame, source_of(model, readings).joints(frame))
  } by {
    spec joints = source_of(model, readings).joints(frame)
    prove frame_of(strips, channels, frame) == joints and is_centered(sensor, joints)
    stays_narrow(sensor, model.rotations, joints)
    prove every channel in 0..channels {
      if is_narrow_before(place.blocks, place.frame() + frame) {
        place.blocks.motion(channel, place.frame() + frame)
          == frame_of(motions, channels, frame)[channel]
      }
    }
  }
}

proof fn parts_join(
  place: BlockPlace,
  first: Int,
  frames: Int,
  readings: [i32],
  middle: Size?,
  end: Size?,
) {
  spec size = first * place.model.sensor.channels

  require 0 <= first <= frames, first % strip_frames == 0, size <= readings.size
  require place.is_decoded(first, readings[..size], middle)
  require place.after(first).is_decoded(frames - first, readings[size..], end)

  claim middle is none or place.is_decoded(frames, readings, end)

  if middle is none or end is none { return }
  spec whole = source_of(place.model, readings)
  prove every frame in 0..frames {
    is_frame(place.blocks, place.model, place.frame() + frame, whole.joints(frame))
  } by {
    frames_keep_their_joints(whole, first, frame)
  }
}

proof fn frames_keep_their_joints(whole: Source, first: Int, frame: Int) {
  spec size = first * whole.sensor.channels

  require 0 <= first, size <= whole.readings.size, 0 <= frame

  spec early = Source { ..whole, readings: whole.readings[..size] }
  spec late = Source { ..whole, readings: whole.readings[size..] }

  claim whole.joints(frame)
    == if frame < first { early.joints(frame) } else { late.joints(frame - first) }
}

proof fn decoded_frames_are_exact(place: BlockPlace, readings: [i32]) {
  spec (blocks, source) = (place.blocks, source_of(place.model, readings))

  require place.is_sound(), place.block == 0, blocks.input.size <= 1 << 56
  require place.is_decoded(blocks.frames, readings, blocks.input.size)

  claim blocks.stand_for(source)

  spec sensor = source.sensor
  prove every at in 0..readings.size { sensor.low <= readings[at] <= sensor.high } by {
    prove source.joints(at / sensor.channels)[at % sensor.channels] + sensor.center()
      == readings[at]
  }

  prove every frame in 0..blocks.frames {
    every channel in 0..sensor.channels {
      blocks.motion(channel, frame) == source.motion(channel, frame)
    }
  } by {
    frame_is_exact(place, readings, frame)
  }
}

proof fn frame_is_exact(place: BlockPlace, readings: [i32], frame: Int) {
  spec (blocks, source) = (place.blocks, source_of(place.model, readings))

  require place.is_sound(), source.is_narrow(), 0 <= frame
  require every earlier in 0..frame + 1 {
    is_frame(blocks, place.model, earlier, source.joints(earlier))
  }

  claim every channel in 0..blocks.channels() {
    blocks.motion(channel, frame) == source.motion(channel, frame)
  }

  claim is_narrow_before(blocks, frame + 1)

  decreases frame

  if frame > 0 { frame_is_exact(place, readings, frame - 1) }
  prove is_narrow_before(blocks, frame)
    and is_frame(blocks, place.model, frame, source.joints(frame))

  prove every channel in 0..blocks.channels() { is_narrow(blocks.motion(channel, frame)) } by {
    motion_is_bounded(source, channel, frame)
  }
}
