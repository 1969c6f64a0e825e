// Chooses a model's rotations. The covariance suggests them, most strongly coupled pair first, and
// each is tried on the training recording with the real coder.

import ./covariance { Covariance }
import ./format { channel_size, rotation_size }
import ./headroom { max_rotations }
import ./lifting
import ./model { Model, Rotation }
import ./rows { Row, block_frames }
import ./sensor { InvalidReadings, Sensor }

// Each of these gives a covariance. The long lag sees whole grasps above the sensor's noise, and
// the short one sees quick motions such as a tremor.
const lags = [16, 1]

// One channel of the training recording, and the bytes that it takes when it's encoded.
type Track { rows: List<Row>, size: Size }

// The tracks and covariances are those of the recording after the rotations so far.
type Search {
  frames: Size,
  tracks: List<Track>,
  covariances: List<Covariance>,
  rotations: List<Rotation> = [],
}

pub fn train(sensor: Sensor, readings: [i32]) -> Model fails InvalidReadings {
  sensor.validate(readings)
  var search = Search(sensor, readings)
  room = max_rotations(sensor)
  loop {
    kept = search.rotations.size
    for guide in 0..lags.size { search.sweep(guide, room) }
    if search.rotations.size == kept { break }
  }

  Model.from_rotations(sensor, search.rotations)
    else panic("the search keeps to the sensor's limits")
}

fn Search.new(sensor: Sensor, readings: [i32]) -> Search {
  frames = readings.size / sensor.channels
  var channels = List.filled(sensor.channels, List<Row>()), block = sensor.empty_block()
  for chunk in readings.chunks(block_frames * sensor.channels) {
    sensor.load_block(chunk, edit block)
    for channel, row in block { channels[channel].push(row) }
  }

  var tracks = List<Track>()
  for rows in take channels {
    tracks.push(Track { size: channel_size(rows, frames), rows })
  }

  Search {
    frames,
    tracks,
    covariances: lags.map(lag => Covariance.measure(readings, sensor.channels, lag)),
  }
}

// Tries one covariance's suggestions, until every pair has been turned down.
fn Search.sweep(edit self, guide: Size, room: Size) {
  var pairs = List<(u8, u8)>()
  for first in 0..@tracks.size {
    for second in first + 1..@tracks.size { pairs.push((u8(first), u8(second))) }
  }

  sort_weakest_first(edit pairs, @covariances[guide])
  while @rotations.size < room {
    (first, second) = pairs.last() else return
    angle = @covariances[guide].separating_angle(first, second)
    if @keep_if_it_pays(Rotation { first, second, angle }) {
      sort_weakest_first(edit pairs, @covariances[guide])
    } else {
      _ = pairs.pop()
    }
  }
}

fn sort_weakest_first(edit pairs: [(u8, u8)], covariance: Covariance) {
  pairs.sort_by(((first, second)) => covariance.coupling(first, second))
}

fn Search.keep_if_it_pays(edit self, rotation: Rotation) -> Bool {
  if rotation.angle == 0 { return false }
  var first = copy @tracks[rotation.first], second = copy @tracks[rotation.second]
  size_before = first.size + second.size
  for block in 0..first.rows.size {
    lifting.rotate_rows(edit first.rows[block], edit second.rows[block], rotation.angle)
  }

  first.size = channel_size(first.rows, @frames)
  second.size = channel_size(second.rows, @frames)
  saving = size_before - (first.size + second.size)
  if saving <= rotation_size { return false }

  @tracks[rotation.first] = first
  @tracks[rotation.second] = second
  for edit covariance in @covariances { covariance.rotate(rotation) }
  @rotations.push(rotation)
  true
}
