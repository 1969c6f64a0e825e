// Chooses rotations the slow way. It measures one candidate at a time, by encoding the whole of
// both channels again, and remembers nothing.

import ../../codec/covariance { Covariance }
import ../../codec/format { rotation_size }
import ../../codec/headroom { max_rotations }
import ../../codec/lifting
import ../../codec/model { Rotation }
import ../../codec/rows { Row, block_frames }
import ../../codec/sensor { Sensor }
import ../../codec/wide/tracks

type Track { rows: List<Row>, size: Size }

type Search {
  frames: Size,
  tracks: List<Track>,
  covariances: List<Covariance>,
  rotations: List<Rotation> = [],
}

pub fn train(sensor: Sensor, readings: [i32]) -> List<Rotation> {
  frames = readings.size / sensor.channels
  var channels = List.filled(sensor.channels, List<Row>())
  for chunk in readings.chunks(block_frames * sensor.channels) {
    var block = List.filled(sensor.channels, [i32(0); block_frames])
    for at, reading in chunk {
      block[at % sensor.channels][at / sensor.channels] = reading - sensor.center()
    }

    for channel, row in block { channels[channel].push(row) }
  }

  var search = Search {
    frames,
    tracks: channels.map(rows => Track { size: tracks.channel_size(rows, frames), rows }),
    covariances: [16, 1].map(lag => Covariance.measure(readings, sensor.channels, lag)),
  }

  loop {
    kept = search.rotations.size
    for guide in 0..2 { search.sweep(guide, max_rotations(sensor)) }
    if search.rotations.size == kept { return search.rotations }
  }
}

fn Search.sweep(edit self, guide: Size, room: Size) {
  var pairs = List<(u8, u8)>()
  for first in 0..@tracks.size {
    for second in first + 1..@tracks.size { pairs.push((u8(first), u8(second))) }
  }

  sort_weakest_first(edit pairs, @covariances[guide])
  while @rotations.size < room {
    (first, second) = pairs.last() else return
    angle = @covariances[guide].separating_angle(first, second)
    if @keep_if_it_pays(Rotation { first, second, angle }) {
      sort_weakest_first(edit pairs, @covariances[guide])
    } else {
      _ = pairs.pop()
    }
  }
}

fn sort_weakest_first(edit pairs: [(u8, u8)], covariance: Covariance) {
  pairs.sort_by(((first, second)) => covariance.coupling(first, second))
}

fn Search.keep_if_it_pays(edit self, rotation: Rotation) -> Bool {
  if rotation.angle == 0 { return false }
  var first = copy @tracks[rotation.first], second = copy @tracks[rotation.second]
  size_before = first.size + second.size
  for block in 0..first.rows.size {
    lifting.rotate_rows(edit first.rows[block], edit second.rows[block], rotation.angle)
  }

  first.size = tracks.channel_size(first.rows, @frames)
  second.size = tracks.channel_size(second.rows, @frames)
  saving = size_before - (first.size + second.size)
  if saving <= rotation_size { return false }

  @tracks[rotation.first] = first
  @tracks[rotation.second] = second
  for edit covariance in @covariances { covariance.rotate(rotation) }
  @rotations.push(rotation)
  true
}
