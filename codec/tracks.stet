// Holds a training recording channel by channel, and measures what a rotation would do to its size.

import parallel

import ./format { channel_size }
import ./lifting
import ./model { Rotation }
import ./narrow/rotations { fit_16_bits }
import ./narrow/tracks as narrow
import ./rows { Row, block_frames }
import ./sensor { Sensor }

pub type Tracks = narrow(narrow.Tracks) | wide(frames: Size, channels: List<List<Row>>)

// With fewer frames than this, most of the narrow code's lanes would be empty.
const min_narrow_frames = 4 * block_frames

// The readings must be valid.
pub fn Tracks.new(sensor: Sensor, readings: [i32]) -> Tracks {
  if readings.size >= min_narrow_frames * sensor.channels and fit_16_bits(sensor, [], more: 1) {
    return :narrow(narrow.Tracks(sensor, readings))
  }

  in_32_bits(sensor, readings)
}

fn in_32_bits(sensor: Sensor, readings: [i32]) -> Tracks {
  var channels = List.filled(sensor.channels, List<Row>()), block = sensor.empty_block()
  for chunk in readings.chunks(block_frames * sensor.channels) {
    sensor.load_block(chunk, edit block)
    for channel, row in block { channels[channel].push(row) }
  }

  :wide(readings.size / sensor.channels, channels)
}

// Moves to 32 bits if one more rotation after these might not fit in 16.
pub fn Tracks.make_room(edit self, sensor: Sensor, readings: [i32], rotations: [Rotation]) {
  if self is :wide(_, _) or fit_16_bits(sensor, rotations, more: 1) { return }
  self = in_32_bits(sensor, readings)
  for rotation in rotations { @rotate(rotation) }
}

// The bytes that each channel takes when it's encoded.
pub fn Tracks.sizes(self) -> List<Size> {
  match self {
    :narrow(tracks) => tracks.sizes()
    :wide(frames, channels) => parallel.map(channels, rows => channel_size(rows, frames))
  }
}

// The bytes that a rotation's two channels would take after it.
pub fn Tracks.sizes_after(self, rotation: Rotation) -> (Size, Size) {
  match self {
    :narrow(tracks) => tracks.sizes_after(rotation)
    :wide(frames, channels) => {
      var first = copy channels[rotation.first], second = copy channels[rotation.second]
      rotate_channels(edit first, edit second, rotation)
      (channel_size(first, frames), channel_size(second, frames))
    }
  }
}

pub fn Tracks.rotate(edit self, rotation: Rotation) {
  match edit self {
    :narrow(tracks) => tracks.rotate(rotation)
    :wide(_, channels) => channels.edit_two(rotation.first, rotation.second, (first, second) => {
      rotate_channels(edit first, edit second, rotation)
    })
  }
}

fn rotate_channels(edit first: [Row], edit second: [Row], rotation: Rotation) {
  for block in 0..first.size {
    lifting.rotate_rows(edit first[block], edit second[block], rotation.angle)
  }
}
