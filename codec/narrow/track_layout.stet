// Says where each frame lies in the tracks, and proves that their lanes' sizes add up to those of
// whole channels. None of this runs.

part of tracks

// One channel, cut into stretches of this many blocks.
spec data Track { source: Source, channel: Int, blocks: Int }

// No list has enough readings to need more.
const max_blocks = 1 << 37

spec fn are_counts(counts: [Vector], frames: Int) -> Bool {
  0 < frames <= counts.size * lanes * block_frames
    and counts.size <= max_blocks
    and every block in 0..counts.size { is_count(counts[block], block, counts.size, frames) }
}

spec fn is_count(count: Vector, block: Int, blocks: Int, frames: Int) -> Bool {
  every lane in 0..lanes { count[lane] == frames_in(lane * blocks + block, frames) }
}

spec fn frame_at(blocks: Int, at: Int, lane: Int) -> Int {
  lane * blocks * block_frames + at - history
}

// Whether a lane has its motion. Past the end of the recording, it may have anything.
spec fn is_in_lane(value: Int, track: Track, at: Int, lane: Int) -> Bool {
  frame = frame_at(track.blocks, at, lane)
  frame >= track.source.frames() or value == track.source.motion(track.channel, frame)
}

spec fn is_at(vector: Vector, track: Track, at: Int) -> Bool {
  opaque
  every lane in 0..lanes { is_in_lane(vector[lane], track, at, lane) }
}

spec fn holds(vectors: [Vector], track: Track) -> Bool {
  vectors.size == history + track.blocks * block_frames
    and every at in 0..vectors.size { is_at(vectors[at], track, at) }
}

// Whether the tracks have all their vectors before `at`, and the first few lanes of that one.
spec fn are_loaded(
  tracks: [List<Vector>],
  source: Source,
  first: Int,
  blocks: Int,
  at: Int,
  count: Int,
) -> Bool {
  every index in 0..tracks.size {
    tracks[index].size == history + blocks * block_frames and every done in 0..tracks[index].size {
      every lane in 0..lanes {
        if done < at or (done == at and lane < count) {
          is_in_lane(
            tracks[index][done][lane],
            Track { source, channel: first + index, blocks },
            done,
            lane,
          )
        }
      }
    }
  }
}

proof fn vectors_turn(
  source: Source,
  rotation: Rotation,
  blocks: Int,
  at: Int,
  a: Vector,
  b: Vector,
  x: Vector,
  y: Vector,
) {
  require source.is_narrow(), rotation.second < source.sensor.channels
  require is_at(a, Track { source, channel: rotation.first, blocks }, at)
  require is_at(b, Track { source, channel: rotation.second, blocks }, at)
  require is_rotated(a, b, turn_of(rotation.angle), x, y)

  spec first = Track { source: source.then(rotation), channel: rotation.first, blocks }
  spec second = Track { ..first, channel: rotation.second }

  claim is_at(x, first, at) and is_at(y, second, at)

  prove every lane in 0..lanes {
    is_in_lane(x[lane], first, at, lane) and is_in_lane(y[lane], second, at, lane)
  } by {
    spec frame = frame_at(blocks, at, lane)
    rotation_turns_its_pair(source, rotation, frame)
    motion_is_bounded(source, rotation.first, frame)
    motion_is_bounded(source, rotation.second, frame)
    rotation_is_exact(a[lane], b[lane], rotation.angle)
  }
}

proof fn tracks_turn(
  source: Source,
  rotation: Rotation,
  blocks: Int,
  before: [List<Vector>],
  after: [List<Vector>],
) {
  require source.is_narrow(), rotation.second < before.size, before.size == source.sensor.channels
  require after.size == before.size
  require every channel in 0..before.size {
    holds(before[channel], Track { source, channel, blocks })
      and after[channel].size == before[channel].size
      and (rotation.turns(channel) or after[channel] == before[channel])
  }

  require every at in 0..history + blocks * block_frames {
    is_rotated(
      before[rotation.first][at],
      before[rotation.second][at],
      turn_of(rotation.angle),
      after[rotation.first][at],
      after[rotation.second][at],
    )
  }

  claim every channel in 0..after.size {
    holds(after[channel], Track { source: source.then(rotation), channel, blocks })
  }

  prove every channel in 0..after.size {
    every at in 0..after[channel].size {
      is_at(after[channel][at], Track { source: source.then(rotation), channel, blocks }, at)
    }
  } by {
    vectors_turn(
      source,
      rotation,
      blocks,
      at,
      before[rotation.first][at],
      before[rotation.second][at],
      after[rotation.first][at],
      after[rotation.second][at],
    )
    prove every lane in 0..lanes {
      is_in_lane(
        after[channel][at][lane],
        Track { source: source.then(rotation), channel, blocks },
        at,
        lane,
      )
    } by {
      rotation_turns_its_pair(source, rotation, frame_at(blocks, at, lane))
    }
  }
}

spec fn lane_cost(window: [Vector], counts: Vector, lane: Int) -> Int {
  require are_narrow(window, counts), 0 <= lane < lanes

  claim 0 <= result <= max_row_cost by {
    if counts[lane] > 0 { row_can_be_coded(lane_of(window, lane, counts[lane])) }
  }

  if counts[lane] > 0 { row_cost(lane_of(window, lane, counts[lane])) } else { 0 }
}

spec fn lanes_cost(window: [Vector], counts: Vector, count: Int) -> Int {
  require are_narrow(window, counts), 0 <= count <= lanes

  claim 0 <= result <= count * max_row_cost

  if count == 0 {
    0
  } else {
    lanes_cost(window, counts, count - 1) + lane_cost(window, counts, count - 1)
  }
}

spec fn lanes_total(sizes: Vector, count: Int) -> Int {
  require 0 <= count <= lanes

  claim result.abs() <= count * 32_768

  if count == 0 { 0 } else { lanes_total(sizes, count - 1) + sizes[count - 1] }
}

// The first `done` blocks of the first `count` stretches.
spec fn stretches_cost(track: Track, done: Int, count: Int) -> Int {
  claim if done == 0 { result == 0 }
  claim if done == track.blocks and count >= 0 {
    result == blocks_cost(track.source, track.channel, count * track.blocks)
  }

  if count <= 0 { return 0 }
  first = (count - 1) * track.blocks
  stretches_cost(track, done, count - 1)
    + blocks_cost(track.source, track.channel, first + done)
    - blocks_cost(track.source, track.channel, first)
}

// Whether this is the size of the first value, and of the first few blocks of every stretch.
spec fn is_measured(track: Track, done: Int, size: Int) -> Bool {
  size
      == first_value_cost(track.source.motion(track.channel, 0))
        + stretches_cost(track, done, lanes)
    and 0 <= size <= leb128.max_size + done * lanes * max_row_cost
}

proof fn measuring_starts(track: Track, first: Vector, size: Int) {
  require track.source.frames() > 0, is_at(first, track, history)
  require size == first_value_cost(first[0]), size <= leb128.max_size

  claim is_measured(track, 0, size)
}

proof fn measuring_goes_on(track: Track, block: Int, window: [Vector], counts: Vector, size: Int) {
  require track.source.is_narrow(), 0 <= block < track.blocks, is_measured(track, block, size)
  require is_count(counts, block, track.blocks, track.source.frames()), window.size == window_size
  require every at in 0..window_size { is_at(window[at], track, block * block_frames + at) }

  claim are_narrow(window, counts)
    and is_measured(track, block + 1, size + lanes_cost(window, counts, lanes))

  prove every lane in 0..lanes {
    counts[lane] == 0
      or lane_of(window, lane, counts[lane])
        == track.source.window(track.channel, lane * track.blocks + block)
  } by {
    prove every at in 0..window_size {
      is_in_lane(window[at][lane], track, block * block_frames + at, lane)
    }
  }

  prove every lane in 0..lanes {
    counts[lane] == 0 or lane_of(window, lane, counts[lane]).is_within(vectors.narrow_limit)
  } by {
    window_is_bounded(track.source, track.channel, lane * track.blocks + block)
  }

  prove every count in 0..lanes + 1 {
    stretches_cost(track, block + 1, count)
      == stretches_cost(track, block, count) + lanes_cost(window, counts, count)
  }
}

proof fn measuring_ends(track: Track, size: Int) {
  require 0 < track.source.frames() <= track.blocks * lanes * block_frames,
    is_measured(track, track.blocks, size)

  claim size == channel_cost(track.source, track.channel)
}
