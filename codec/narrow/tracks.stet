// Holds a training recording in 16 bits, cut into 32 stretches that lie side by side in the lanes.

part track_layout

import leb128
import masks
import parallel

import ../exact/costs { are_costs_after, blocks_cost, channel_cost, first_value_cost }
import ../exact/encoding { max_row_cost, row_can_be_coded, row_cost }
import ../exact/sources {
  Source, frames_in, motion_is_bounded, rotation_turns_its_pair, window_is_bounded,
}
import ../model { Rotation }
import ../row_format { first_value_size, row_size }
import ../rows { block_frames, history }
import ../sensor { Sensor }
import ./planning { Codes, are_narrow, lane_of, plan, widened_rows, window_size }
import ./rotations { is_rotated, rotate, rotation_is_exact, turn_of }
import ./vectors { Vector, lanes, vector_of, zeros }

// A channel has a vector for each frame of a stretch, after those of the history before it.
// `counts` has one for each block of a stretch, which says how many of its frames are in the
// recording.
pub type Tracks {
  counts: List<Vector>,
  channels: List<List<Vector>>,
  pub readonly source: ProofOnly<Source>,
}
  claim @source.is_narrow() and are_counts(@counts, @source.frames())
  claim @channels.size == @source.sensor.channels
  claim every channel in 0..@channels.size {
    holds(@channels[channel], Track { source: @source, channel, blocks: @counts.size })
  }

pub fn Tracks.new(sensor: Sensor, readings: [i32]) -> Tracks {
  spec source = Source { sensor, rotations: [], readings }

  proved require source.is_narrow() and readings.size >= sensor.channels

  claim result.source == source
  claim never panics
  claim terminates

  frames = readings.size / sensor.channels
  blocks = frames.ceil_div(lanes * block_frames)
  counts = List.filled_by(blocks, block => counts_in(block, blocks, frames))
  var channels = List.filled(sensor.channels, List.filled(history + blocks * block_frames, zeros))
  channels.parallel_chunks(channels_per_line, (first, edit tracks) => {
    invariant every track in channels { track.size == history + blocks * block_frames }
    invariant every channel in 0..min(first, sensor.channels) {
      holds(channels[channel], Track { source, channel, blocks })
    }

    load_tracks(sensor, readings, first, blocks, edit tracks)
  })

  Tracks { counts, channels, source: proof_only(source) }
}

// A core takes several channels, since their readings share cache lines.
const channels_per_line = 8

fn counts_in(block: Size, blocks: Size, frames: Size) -> Vector {
  require block < blocks <= max_blocks

  claim every lane in 0..lanes { result[lane] == frames_in(lane * blocks + block, frames) }
  claim never panics
  claim terminates

  vector_of(lane => i16((frames - (lane * blocks + block) * block_frames).clamp(0, block_frames)))
}

// Loads some channels, from `first` on. The history of the first stretch is its first frame.
fn load_tracks(
  sensor: Sensor,
  readings: [i32],
  first: Size,
  blocks: Size,
  edit tracks: [List<Vector>],
) {
  spec source = Source { sensor, rotations: [], readings }
  spec size = history + blocks * block_frames

  proved require source.is_narrow() and source.frames() > 0 and blocks <= max_blocks
  proved require first + tracks.size <= sensor.channels
    and every track in tracks { track.size == size }

  claim every index in 0..tracks.size {
    holds(tracks[index], Track { source, channel: first + index, blocks })
  }

  claim never panics
  claim terminates

  (frames, center) = (readings.size / sensor.channels, sensor.center())
  for at in 0..history + blocks * block_frames {
    for lane in 0..lanes {
      invariant are_loaded(tracks, source, first, blocks, at, lane)

      frame = max(0, lane * blocks * block_frames + at - history)
      if frame >= frames { continue }
      values = sensor.some_frames(readings, frame, 1)[first..][..tracks.size]
      for index in 0..tracks.size {
        invariant every done in 0..index {
          tracks[done][at][lane] == source.motion(first + done, frame_at(blocks, at, lane))
        }

        prove values[index]
          == sensor.reading_in(sensor.some_frames(readings, frame, 1), first + index, 0)
        prove values[index] - center == source.motion(first + index, frame_at(blocks, at, lane))
        proof motion_is_bounded(source, first + index, frame_at(blocks, at, lane))
        tracks[index][at][lane] = i16(values[index] - center)
      }
    }
  }
}

// The bytes that each channel takes when it's encoded.
pub fn Tracks.sizes(self) -> List<Size> {
  claim result.size == @source.sensor.channels
  claim every channel in 0..result.size { result[channel] == channel_cost(@source, channel) }
  claim never panics
  claim terminates

  parallel.filled_by(@channels.size, channel => @size_of(channel))
}

simd fn Tracks.size_of(self, channel: Size) -> Size {
  require channel < @channels.size

  claim result == channel_cost(@source, channel)
  claim never panics
  claim terminates

  spec track = Track { source: @source, channel, blocks: @counts.size }
  vectors = @channels[channel]
  var size = first_value_size(vectors[history][0]), codes: Codes = [[0; lanes]; block_frames]
  for block, count in @counts {
    // Each pass adds one block of every stretch.
    invariant is_measured(track, block, size)

    window = vectors[block * block_frames..][..window_size]
    proof measuring_goes_on(track, block, window, count, size)
    size += rows_size(window, count, edit codes)
  }

  size
}

// The bytes that a rotation's two channels would take after it.
pub simd fn Tracks.sizes_after(self, rotation: Rotation) -> (Size, Size) {
  proved require rotation.second < @source.sensor.channels and @source.then(rotation).is_narrow()

  claim are_costs_after(@source, rotation, result)
  claim never panics
  claim terminates

  spec first_track = Track {
    source: @source.then(rotation),
    channel: rotation.first,
    blocks: @counts.size,
  }

  spec second_track = Track { ..first_track, channel: rotation.second }
  prove first_track.source.frames() == @source.frames()
  var first = [zeros; window_size], second = [zeros; window_size]
  var first_size = 0, second_size = 0, codes: Codes = [[0; lanes]; block_frames]
  turn = turn_of(rotation.angle)
  for block, count in @counts {
    invariant block == 0
      or (is_measured(first_track, block, first_size)
        and is_measured(second_track, block, second_size))

    old_first = @channels[rotation.first][block * block_frames..][..window_size]
    old_second = @channels[rotation.second][block * block_frames..][..window_size]
    for at in 0..window_size {
      invariant every done in 0..at {
        is_at(first[done], first_track, block * block_frames + done)
          and is_at(second[done], second_track, block * block_frames + done)
      }

      var a = vector_of(lane => old_first[at][lane]), b = vector_of(lane => old_second[at][lane])
      rotate(edit a, edit b, turn)
      proof vectors_turn(
        @source,
        rotation,
        @counts.size,
        block * block_frames + at,
        old_first[at],
        old_second[at],
        a,
        b,
      )
      (first[at], second[at]) = (a, b)
    }

    if block == 0 {
      first_size = first_value_size(first[history][0])
      second_size = first_value_size(second[history][0])
      proof measuring_starts(first_track, first[history], first_size)
      proof measuring_starts(second_track, second[history], second_size)
    }

    proof measuring_goes_on(first_track, block, first, count, first_size)
    proof measuring_goes_on(second_track, block, second, count, second_size)
    first_size += rows_size(first, count, edit codes)
    second_size += rows_size(second, count, edit codes)
  }

  proof measuring_ends(first_track, first_size)
  proof measuring_ends(second_track, second_size)
  (first_size, second_size)
}

pub simd fn Tracks.rotate(edit self, rotation: Rotation) {
  proved require rotation.second < @source.sensor.channels and @source.then(rotation).is_narrow()

  claim @source == (old @source).then(rotation)
  claim never panics
  claim terminates

  turn = turn_of(rotation.angle)
  @channels.edit_two(
    rotation.first,
    rotation.second,
    (first, second) => rotate_tracks(edit first, edit second, turn),
  )
  proof tracks_turn(@source, rotation, @counts.size, old @channels, @channels)
  @source = proof_only(@source.then(rotation))
}

inline fn rotate_tracks(edit first: [Vector], edit second: [Vector], turn: rotations.Turn) {
  require first.size == second.size

  claim every at in 0..first.size {
    is_rotated(old first[at], old second[at], turn, first[at], second[at])
  }

  for at in 0..first.size { rotate(edit first[at], edit second[at], turn) }
}

// The bytes that one row in each lane takes. `codes` is scratch space.
simd fn rows_size(window: [Vector], counts: Vector, edit codes: Codes) -> Size {
  require window.size == window_size
  proved require are_narrow(window, counts)

  claim result == lanes_cost(window, counts, lanes)
  claim never panics
  claim terminates

  plans = plan(window, counts, edit codes)
  sizes = vector_of(lane => if (counts[lane] > 0) & (plans.fits[lane] != 0) {
    plans.sizes[lane]
  } else {
    0
  })

  prove every lane in 0..lanes {
    sizes[lane] == 0 or sizes[lane] == lane_cost(window, counts, lane)
  }

  var size = 0
  for lane in 0..lanes {
    invariant size == lanes_total(sizes, lane)

    size += sizes[lane]
  }

  if masks.bitmask_x32(lane => (counts[lane] > 0) & (sizes[lane] == 0)) == 0 { return size }

  for lane in 0..lanes {
    invariant size
      == lanes_cost(window, counts, lane) + lanes_total(sizes, lanes) - lanes_total(sizes, lane)

    if counts[lane] > 0 and sizes[lane] == 0 {
      (before, row) = widened_rows(window, lane)
      size += row_size(before, row, counts[lane])
    }
  }

  size
}
