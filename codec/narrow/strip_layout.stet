// Says where a strip's values lie at each stage of encoding. None of this runs.

part of encoder

// One of a recording's strips.
spec data StripPlace { source: Source, strip: Int }

spec fn StripPlace.frames(self) -> Int {
  min(strip_frames, @source.frames() - @strip * strip_frames)
}

spec fn StripPlace.block(self, block: Int) -> Int { strip_blocks * @strip + block }

spec fn StripPlace.window(self, channel: Int, block: Int) -> Window {
  @source.window(channel, @block(block))
}

// The rows of its first few blocks.
spec fn StripPlace.rows_bytes(self, blocks: Int) -> [u8] {
  if blocks <= 0 { return [] }
  @rows_bytes(blocks - 1) + rows_bytes(@source, @block(blocks - 1), @source.sensor.channels)
}

proof fn strip_is_its_blocks(place: StripPlace) {
  require place.frames() > 0, place.strip >= 0

  spec source = place.source
  spec blocks = blocks_for(place.frames())
  spec first_values =
    first_values_bytes(source, if place.strip == 0 { source.sensor.channels } else { 0 })

  claim first_values + place.rows_bytes(blocks)
    == strips_bytes(source, place.strip, place.strip + 1)

  prove every count in 1..blocks + 1 {
    first_values + place.rows_bytes(count)
      == blocks_bytes(source, place.block(0), place.block(count))
  }
}

// Whether the first few channels have their joints, in the frames from `start` up to `end`.
spec fn are_loaded(
  strips: [Strip],
  sensor: Sensor,
  readings: [i32],
  channels: Int,
  start: Int,
  end: Int,
) -> Bool {
  channels <= strips.size and 0 <= start and end <= strip_frames and every channel in 0..channels {
    every frame in start..end {
      value_of(strips[channel], frame)
        == sensor.reading_in(readings, channel, frame) - sensor.center()
    }
  }
}

// Whether a vector has run `r` of one half of each block.
spec fn is_dealt(vector: Vector, strip: Strip, half: Int, r: Int) -> Bool {
  require 0 <= half < 2, 0 <= r < 4

  every lane in 0..lanes {
    vector[lane] == strip[lane / run * 2 + half][r * run + lane % run]
  }
}

// Whether a window has the first few frames of each block.
spec fn is_filled(window: [Vector; window_size], strips: [Strip], frames: Int) -> Bool {
  require strips.size == run, frames <= block_frames

  every frame in 0..frames {
    every lane in 0..lanes {
      window[history + frame][lane]
        == value_of(strips[lane % run], lane / run * block_frames + frame)
    }
  }
}

spec fn carried_history(
  window: [Vector; window_size],
  earlier: [Vector; window_size],
  at: Int,
  lane: Int,
) -> i16 {
  require 0 <= at < history, 0 <= lane < lanes

  if lane < run {
    earlier[block_frames + at][3 * run + lane]
  } else {
    window[block_frames + at][lane - run]
  }
}

spec fn has_history(window: [Vector; window_size], earlier: [Vector; window_size]) -> Bool {
  every at in 0..history {
    every lane in 0..lanes {
      window[at][lane] == carried_history(window, earlier, at, lane)
    }
  }
}

// Whether the windows have a strip's exact motions, from its frame `start` on.
spec fn Writer.holds(self, place: StripPlace, start: Int) -> Bool {
  every index in 0..@groups.size { holds_group(@groups[index].window, place, index, start) }
}

spec fn holds_group(
  window: [Vector; window_size],
  place: StripPlace,
  index: Int,
  start: Int,
) -> Bool {
  opaque
  every at in 0..window_size {
    every lane in 0..lanes {
      (channel, frame) = (index * run + lane % run, lane / run * block_frames + at - history)
      if channel < place.source.sensor.channels and start <= frame < place.frames() {
        window[at][lane] == place.source.motion(channel, place.strip * strip_frames + frame)
      }
    }
  }
}

proof fn window_moves_on(
  strips: [Strip],
  earlier: [Vector; window_size],
  window: [Vector; window_size],
  place: StripPlace,
  index: Int,
) {
  require strips.size == run, place.frames() > 0
  require is_filled(window, strips, block_frames), has_history(window, earlier)
  require every channel in 0..min(run, place.source.sensor.channels - index * run) {
    every frame in 0..place.frames() {
      value_of(strips[channel], frame)
        == place.source.motion(index * run + channel, place.strip * strip_frames + frame)
    }
  }

  claim holds_group(window, place, index, 0)
  claim if holds_group(earlier, StripPlace { ..place, strip: place.strip - 1 }, index, 0) {
    holds_group(window, place, index, -history)
  }
}

proof fn lane_is_a_window(window: [Vector; window_size], place: StripPlace, index: Int, lane: Int) {
  spec channel = index * run + lane % run
  spec count = frames_in(place.block(lane / run), place.source.frames())

  require place.source.is_narrow(), holds_group(window, place, index, -history)
  require 0 <= lane < lanes, channel < place.source.sensor.channels, count > 0

  claim lane_of(window, lane, count) == place.window(channel, lane / run)
  claim lane_of(window, lane, count).is_within(narrow_limit)

  window_is_bounded(place.source, channel, place.block(lane / run))
}

// Whether the rows of the first few channels are ready to be written.
spec fn Writer.has_planned(self, place: StripPlace, channels: Int) -> Bool {
  channels <= @channels and every channel in 0..channels {
    every block in 0..blocks_for(place.frames()) {
      is_planned(
        @groups[channel / run],
        channel % run,
        block,
        @strips[channel],
        place.window(channel, block),
      )
    }
  }
}

spec fn is_planned(
  group: PlannedGroup,
  channel: Int,
  block: Int,
  codes: Strip,
  row: Window,
) -> Bool {
  opaque

  require 0 <= channel < run, 0 <= block < strip_blocks

  lane = block * run + channel
  row.is_within(narrow_limit)
    and lane_of(group.window, lane, row.values.size) == row
    and if group.plans.fits[lane] != 0 {
      is_plan_of(group.plans, lane, row)
        and are_codes_of(codes[2 * block], codes[2 * block + 1], best_residuals(row))
    }
}

// Whether a vector has the codes that belong at this place in a channel's strip.
spec fn is_spread(vector: Vector, codes: Codes, channel: Int, at: Int) -> Bool {
  require 0 <= channel < run, 0 <= at < 2 * strip_blocks

  every lane in 0..lanes {
    vector[lane] == i16.wrap(codes[at % 2 * lanes + lane][at / 2 * run + channel])
  }
}
