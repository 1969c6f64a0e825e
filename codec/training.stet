// Chooses a model's rotations. The covariance suggests them, most strongly coupled pair first, and
// each is tried on the training recording with the real coder.

import parallel

import ./covariance { Covariance }
import ./format { rotation_size }
import ./headroom { max_rotations }
import ./model { Model, Rotation }
import ./sensor { InvalidReadings, Sensor }
import ./tracks { Tracks }

// Each of these gives a covariance. The long lag sees whole grasps above the sensor's noise, and
// the short one sees quick motions such as a tremor.
const lags = [16, 1]

// Several suggestions are measured at once, on several cores. Few are at first, since keeping one
// makes some of the others out of date.
const min_batch = 4
const max_batch = 64

// The tracks, their sizes and the covariances are those of the recording after the rotations so
// far. `trials` has the sizes that a rotation would give its two channels, until either of them
// changes.
type Search {
  sensor: Sensor,
  readings: [i32],
  tracks: Tracks,
  sizes: List<Size>,
  covariances: List<Covariance>,
  trials: Map<Rotation, (Size, Size)> = Map(),
  rotations: List<Rotation> = [],
}

data Pair { first: u8, second: u8, coupling: F64 = 0.0 }

pub fn train(sensor: Sensor, readings: [i32]) -> Model fails InvalidReadings {
  sensor.validate(readings)
  var search = Search(sensor, readings)
  room = max_rotations(sensor)
  loop {
    kept = search.rotations.size
    for guide in 0..lags.size { search.sweep(guide, room) }
    if search.rotations.size == kept { break }
  }

  Model.from_rotations(sensor, search.rotations)
    else panic("the search keeps to the sensor's limits")
}

fn Search.new(sensor: Sensor, readings: [i32]) -> Search {
  tracks = Tracks(sensor, readings)
  covariances = parallel.map(lags, lag => Covariance.measure(readings, sensor.channels, lag))
  Search { sensor, readings, sizes: tracks.sizes(), tracks, covariances }
}

// Tries one covariance's suggestions, until every pair has been turned down.
fn Search.sweep(edit self, guide: Size, room: Size) {
  var pairs = List<Pair>(), batch = min_batch
  for first in 0..@sizes.size {
    for second in first + 1..@sizes.size {
      pairs.push(Pair { first: u8(first), second: u8(second) })
    }
  }

  sort_weakest_first(edit pairs, @covariances[guide])
  while @rotations.size < room {
    rotation = suggestion(pairs.last() else return, @covariances[guide])
    if @needs_trial(rotation) {
      @try_strongest(pairs, guide, batch)
      batch = min(2 * batch, max_batch)
    }

    if @keep_if_it_pays(rotation) {
      sort_weakest_first(edit pairs, @covariances[guide])
      batch = min_batch
    } else {
      _ = pairs.pop()
    }
  }
}

fn sort_weakest_first(edit pairs: [Pair], covariance: Covariance) {
  for edit pair in pairs { pair.coupling = covariance.coupling(pair.first, pair.second) }
  pairs.sort_by(pair => pair.coupling)
}

fn suggestion(pair: Pair, covariance: Covariance) -> Rotation {
  Pair { first, second, .. } = pair
  Rotation { first, second, angle: covariance.separating_angle(first, second) }
}

fn Search.needs_trial(self, rotation: Rotation) -> Bool {
  rotation.angle != 0 and not @trials.has(rotation)
}

// Measures the next few suggestions that need it.
fn Search.try_strongest(edit self, pairs: [Pair], guide: Size, count: Size) {
  var batch = List<Rotation>()
  for pair in reverse pairs {
    rotation = suggestion(pair, @covariances[guide])
    if @needs_trial(rotation) { batch.push(rotation) }
    if batch.size == count { break }
  }

  results = parallel.map(batch, rotation => @tracks.sizes_after(rotation))
  for index, rotation in batch { @trials[rotation] = results[index] }
}

fn Search.keep_if_it_pays(edit self, rotation: Rotation) -> Bool {
  if rotation.angle == 0 { return false }
  Rotation { first, second, .. } = rotation
  (first_size, second_size) = @trials.get(rotation) else @tracks.sizes_after(rotation)
  saving = @sizes[first] + @sizes[second] - (first_size + second_size)
  if saving <= rotation_size { return false }

  @tracks.rotate(rotation)
  @sizes[first] = first_size
  @sizes[second] = second_size
  @trials.retain((tried, _) => not share_a_channel(tried, rotation))
  for edit covariance in @covariances { covariance.rotate(rotation) }
  @rotations.push(rotation)
  @tracks.make_room(@sensor, @readings, @rotations)
  true
}

fn share_a_channel(a: Rotation, b: Rotation) -> Bool {
  a.first == b.first or a.first == b.second or a.second == b.first or a.second == b.second
}
