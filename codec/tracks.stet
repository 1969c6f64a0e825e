// Holds a training recording channel by channel, and measures what a rotation would do to its size.

import parallel

import ./format { channel_size }
import ./lifting
import ./model { Rotation }
import ./rows { Row, block_frames }
import ./sensor { Sensor }

pub type Tracks { frames: Size, channels: List<List<Row>> }

// The readings must be valid.
pub fn Tracks.new(sensor: Sensor, readings: [i32]) -> Tracks {
  var channels = List.filled(sensor.channels, List<Row>()), block = sensor.empty_block()
  for chunk in readings.chunks(block_frames * sensor.channels) {
    sensor.load_block(chunk, edit block)
    for channel, row in block { channels[channel].push(row) }
  }

  Tracks { frames: readings.size / sensor.channels, channels }
}

// The bytes that each channel takes when it's encoded.
pub fn Tracks.sizes(self) -> List<Size> {
  parallel.map(@channels, rows => channel_size(rows, @frames))
}

// The bytes that a rotation's two channels would take after it.
pub fn Tracks.sizes_after(self, rotation: Rotation) -> (Size, Size) {
  var first = copy @channels[rotation.first], second = copy @channels[rotation.second]
  rotate_channels(edit first, edit second, rotation)
  (channel_size(first, @frames), channel_size(second, @frames))
}

pub fn Tracks.rotate(edit self, rotation: Rotation) {
  @channels.edit_two(rotation.first, rotation.second, (first, second) => {
    rotate_channels(edit first, edit second, rotation)
  })
}

fn rotate_channels(edit first: [Row], edit second: [Row], rotation: Rotation) {
  for block in 0..first.size {
    lifting.rotate_rows(edit first[block], edit second[block], rotation.angle)
  }
}
