// Holds a training recording in 16 bits, cut into 32 stretches that lie side by side in the lanes.

import masks
import parallel

import ../format { first_value_size, row_size }
import ../model { Rotation }
import ../rows { block_frames, history }
import ../sensor { Sensor }
import ./planning { Codes, plan, widened_rows, window_size }
import ./rotations { rotate, turn_of }
import ./vectors { Vector, lanes, vector_of, zeros }

// A channel has a vector for each frame of a stretch, after those of the history before it.
// `counts` has one for each block of a stretch, which says how many of its frames are in the
// recording.
pub type Tracks { counts: List<Vector>, channels: List<List<Vector>> }

// The readings must be valid and have a frame, and `fit_16_bits` must hold for any rotations.
pub fn Tracks.new(sensor: Sensor, readings: [i32]) -> Tracks {
  (frames, center) = (readings.size / sensor.channels, sensor.center())
  blocks = frames.ceil_div(lanes * block_frames)
  stretch = blocks * block_frames
  counts = List.filled_by(blocks, block => {
    vector_of(lane => i16((frames - lane * stretch - block * block_frames).clamp(0, block_frames)))
  })

  // The history of the first stretch is its first frame.
  var channels = List.filled(sensor.channels, List.filled(history + stretch, zeros))
  channels.parallel_chunks(channels_per_line, (first, edit tracks) => {
    for at in 0..history + stretch {
      for lane in 0..lanes {
        frame = max(0, lane * stretch + at - history)
        if frame >= frames { break }
        values = readings[frame * sensor.channels + first..][..tracks.size]
        for index in 0..tracks.size { tracks[index][at][lane] = i16(values[index] - center) }
      }
    }
  })

  Tracks { counts, channels }
}

// A core takes several channels, since their readings share cache lines.
const channels_per_line = 8

// The bytes that each channel takes when it's encoded.
pub fn Tracks.sizes(self) -> List<Size> {
  parallel.map(@channels, track => track_size(track, @counts))
}

simd fn track_size(track: [Vector], counts: [Vector]) -> Size {
  var size = first_value_size(track[history][0]), codes: Codes = [[0; lanes]; block_frames]
  for block, count in counts {
    size += rows_size(track[block * block_frames..][..window_size], count, edit codes)
  }

  size
}

// The bytes that a rotation's two channels would take after it.
pub simd fn Tracks.sizes_after(self, rotation: Rotation) -> (Size, Size) {
  var first = [zeros; window_size], second = [zeros; window_size]
  var first_size = 0, second_size = 0, codes: Codes = [[0; lanes]; block_frames]
  turn = turn_of(rotation.angle)
  for block, count in @counts {
    old_first = @channels[rotation.first][block * block_frames..][..window_size]
    old_second = @channels[rotation.second][block * block_frames..][..window_size]
    for at in 0..window_size {
      var a = vector_of(lane => old_first[at][lane]), b = vector_of(lane => old_second[at][lane])
      rotate(edit a, edit b, turn)
      (first[at], second[at]) = (a, b)
    }

    if block == 0 {
      first_size = first_value_size(first[history][0])
      second_size = first_value_size(second[history][0])
    }

    first_size += rows_size(first, count, edit codes)
    second_size += rows_size(second, count, edit codes)
  }

  (first_size, second_size)
}

pub simd fn Tracks.rotate(edit self, rotation: Rotation) {
  turn = turn_of(rotation.angle)
  @channels.edit_two(rotation.first, rotation.second, (first, second) => {
    for at in 0..first.size { rotate(edit first[at], edit second[at], turn) }
  })
}

// The bytes that one row in each lane takes. `codes` is scratch space.
simd fn rows_size(window: [Vector], counts: Vector, edit codes: Codes) -> Size {
  require window.size == window_size

  plans = plan(window, counts, edit codes)
  var size = 0, misfits = masks.bitmask_x32(lane => (counts[lane] > 0) & (plans.fits[lane] == 0))
  for lane in 0..lanes {
    size += if (counts[lane] > 0) & (plans.fits[lane] != 0) { plans.sizes[lane] } else { 0 }
  }

  while misfits != 0 {
    lane = misfits.trailing_zeros()
    (before, row) = widened_rows(window, lane)
    size += row_size(before, row, counts[lane])
    misfits &= misfits - 1
  }

  size
}
