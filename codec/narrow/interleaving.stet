// Turns decoded strips of joints back into readings, which go a frame at a time.

import masks

import ../sensor { ChannelCount, Sensor }
import ./rotations { Strip, StripFrames, strip_frames, value_of }
import ./vectors { Tile, Vector, lanes, run, transposed, zeros }

pub spec fn readings_of(joints: [i16], center: i32) -> [i32] {
  opaque

  claim result.size == joints.size
    and every at in 0..joints.size { result[at] == i32(joints[at]) +% center }

  joints.map(joint => i32(joint) +% center)
}

// Whether the readings are those of the strips' first few frames, and are all in range.
pub spec fn has_readings(
  sensor: Sensor,
  strips: [Strip],
  frames: StripFrames,
  readings: [i32],
) -> Bool {
  sensor.channels <= strips.size and every channel in 0..sensor.channels {
    every frame in 0..frames {
      reading = sensor.reading_in(readings, channel, frame)
      reading == value_of(strips[channel], frame) + sensor.center()
        and sensor.low <= reading <= sensor.high
    }
  }
}

// Puts joints in the order of readings, and returns whether they're all in the sensor's range. It
// works on whole vectors, and the zeros that pad the last one are in range.
pub simd fn interleave(
  sensor: Sensor,
  strips: [Strip],
  frames: StripFrames,
  edit joints: [i16],
) -> Bool {
  require strips.size >= sensor.channels,
    joints.size >= (frames + 31) / lanes * lanes * sensor.channels

  claim if result {
    has_readings(
      sensor,
      strips,
      frames,
      readings_of(joints[..frames * sensor.channels], sensor.center()),
    )
  }

  claim never panics
  claim terminates

  channels = sensor.channels
  var range = Range { lowest: zeros, highest: zeros }
  for index in 0..(frames + 31) / lanes {
    invariant every done in 0..index { range.has_vectors(strips, done, channels) }

    spec before = joints
    interleave_vectors(
      strips,
      index,
      channels,
      edit range,
      edit joints[index * lanes * channels..][..lanes * channels],
    )
    prove every channel in 0..channels {
      every frame in 0..(index + 1) * lanes {
        joint_in(joints, channels, channel, frame) == value_of(strips[channel], frame)
      }
    } by {
      joint_is_early_or_late(before, joints, channels, channel, frame, index * lanes)
    }
  }

  (low, high) = (i32(-sensor.radius()), sensor.high - sensor.center())
  if masks.bitmask_x32(lane => (i32(range.lowest[lane]) < low) | (i32(range.highest[lane]) > high))
      != 0 {
    return false
  }

  prove every channel in 0..channels {
    every frame in 0..frames { low <= value_of(strips[channel], frame) <= high }
  } by {
    prove range.has_vectors(strips, frame / lanes, channels)
  }

  true
}

// Does one vector of each strip.
inline fn interleave_vectors(
  strips: [Strip],
  index: Int,
  channels: ChannelCount,
  edit range: Range,
  edit joints: [i16],
) {
  require strips.size >= channels,
    0 <= index < strip_frames / lanes,
    joints.size == lanes * channels

  claim range.covers(old range) and range.has_vectors(strips, index, channels)
  claim has_vectors(joints, channels, strips, index, channels)

  if channels < run {
    for channel in 0..channels {
      values = strips[channel][index]
      range.widen(values)
      for frame in 0..lanes {
        invariant has_vectors(joints, channels, strips, index, channel)
        invariant every done in 0..frame {
          joint_in(joints, channels, channel, done) == values[done]
        }

        set_joints(values[frame..frame + 1], channels, channel, frame, edit joints)
      }
    }

    return
  }

  // If the last group isn't full, it overlaps the one before.
  for group in 0..(channels + 7) / run {
    invariant has_vectors(joints, channels, strips, index, min(group * run, channels))

    first = min(group * run, channels - run)
    var tile = [zeros; run]
    for channel in 0..run {
      invariant range.covers(old range) and range.has_vectors(strips, index, first + channel)

      tile[channel] = strips[first + channel][index]
      range.widen(tile[channel])
    }

    set_tile(tile, channels, first, edit joints)
  }
}

// Sets all the frames of eight channels, from `first` on.
inline fn set_tile(tile: Tile, channels: ChannelCount, first: Size, edit joints: [i16]) {
  require first + run <= channels, joints.size == lanes * channels

  claim has_tile(joints, old joints, channels, tile, first, lanes)

  by_frame = transposed(tile)
  for r in 0..4 {
    for i in 0..run {
      invariant has_tile(joints, old joints, channels, tile, first, r * run + i)

      set_joints(by_frame[i][r * run..][..run], channels, first, r * run + i, edit joints)
    }
  }
}

// Sets some of one frame's channels, from `first` on.
inline fn set_joints(
  values: [i16],
  channels: ChannelCount,
  first: Size,
  frame: Int,
  edit joints: [i16],
) {
  require first + values.size <= channels, 0 <= frame < lanes, joints.size == lanes * channels

  claim every channel in 0..channels {
    every other in 0..lanes {
      joint_in(joints, channels, channel, other)
        == if other == frame and first <= channel < first + values.size {
          values[channel - first]
        } else {
          joint_in(old joints, channels, channel, other)
        }
    }
  }

  edit target = joints[frame * channels + first..][..values.size]
  for at in 0..values.size { target[at] = values[at] }
}

// The lowest and the highest value that each lane has had.
data Range { lowest: Vector, highest: Vector }

inline fn Range.widen(edit self, values: Vector) {
  claim @covers(old self) and @has(values)

  for lane in 0..lanes { @lowest[lane] = min(@lowest[lane], values[lane]) }
  for lane in 0..lanes { @highest[lane] = max(@highest[lane], values[lane]) }
}

// These two go a vector at a time, to get a version for AVX-512. The joints are in range, so the
// sums don't wrap.
pub simd fn append(joints: [i16], center: i32, edit readings: List<i32>) {
  spec all = readings_of(joints, center)

  claim readings == old readings + all
  claim never panics
  claim terminates

  for index in 0..joints.size / lanes {
    readings.extend(widened(joints.chunk(index, lanes), center))
  }

  for at in joints.size.round_down(lanes)..joints.size { readings.push(i32(joints[at]) +% center) }
}

pub simd fn store(joints: [i16], center: i32, edit readings: [i32]) {
  require readings.size == joints.size

  claim readings == readings_of(joints, center)
  claim never panics
  claim terminates

  for index in 0..joints.size / lanes {
    invariant every at in 0..index * lanes { readings[at] == i32(joints[at]) +% center }

    readings.chunk(index, lanes).copy_from(widened(joints.chunk(index, lanes), center))
  }

  for at in joints.size.round_down(lanes)..joints.size { readings[at] = i32(joints[at]) +% center }
}

inline fn widened(joints: [i16], center: i32) -> [i32; lanes] {
  require joints.size == lanes

  claim every lane in 0..lanes { result[lane] == i32(joints[lane]) +% center }

  var readings = [i32(0); lanes]
  for lane in 0..lanes { readings[lane] = i32(joints[lane]) +% center }
  readings
}

spec fn joint_in(joints: [i16], channels: Int, channel: Int, frame: Int) -> i16 {
  opaque
  joints.get(frame * channels + channel) else 0
}

// Whether the joints have one vector of each of the first few strips.
spec fn has_vectors(joints: [i16], channels: Int, strips: [Strip], index: Int, count: Int) -> Bool {
  count <= strips.size and 0 <= index < strip_frames / lanes and every channel in 0..count {
    every frame in 0..lanes {
      joint_in(joints, channels, channel, frame) == strips[channel][index][frame]
    }
  }
}

// Whether the joints have a tile's first few frames, and are otherwise as they were.
spec fn has_tile(
  joints: [i16],
  before: [i16],
  channels: Int,
  tile: Tile,
  first: Int,
  frames: Int,
) -> Bool {
  every channel in 0..channels {
    every frame in 0..lanes {
      joint_in(joints, channels, channel, frame)
        == if frame < frames and first <= channel < first + run {
          tile[channel - first][frame]
        } else {
          joint_in(before, channels, channel, frame)
        }
    }
  }
}

spec fn Range.has(self, values: Vector) -> Bool {
  every lane in 0..lanes { @lowest[lane] <= values[lane] <= @highest[lane] }
}

spec fn Range.covers(self, other: Range) -> Bool {
  every lane in 0..lanes {
    @lowest[lane] <= other.lowest[lane] and other.highest[lane] <= @highest[lane]
  }
}

spec fn Range.has_vectors(self, strips: [Strip], index: Int, count: Int) -> Bool {
  opaque
  count <= strips.size
    and 0 <= index < strip_frames / lanes
    and every channel in 0..count { @has(strips[channel][index]) }
}

proof fn joint_is_early_or_late(
  before: [i16],
  joints: [i16],
  channels: Int,
  channel: Int,
  frame: Int,
  first: Int,
) {
  spec start = first * channels

  require 0 <= channel < channels, 0 <= first, 0 <= frame < first + lanes
  require before.size == joints.size,
    start + lanes * channels <= joints.size,
    before[..start] == joints[..start]

  claim joint_in(joints, channels, channel, frame)
    == if frame < first {
      joint_in(before, channels, channel, frame)
    } else {
      joint_in(joints[start..][..lanes * channels], channels, channel, frame - first)
    }
}
