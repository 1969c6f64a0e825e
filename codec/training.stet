// Chooses a model's rotations. The covariance suggests them, most strongly coupled pair first, and
// each is tried on the training recording with the real coder.

import parallel

import ./covariance { Covariance }
import ./exact/costs {
  are_costs_after, channel_cost, frames_cost, only_the_pair_saves, other_channels_cost_alike,
  trial_stays_true,
}
import ./exact/gaps as exact_gaps { Marked, stand_ins_are_in_range }
import ./exact/sources { Source, source_of }
import ./format { rotation_size }
import ./gaps
import ./headroom { has_room, max_rotations }
import ./model { Model, Rotation }
import ./sensor { ChannelCount, InvalidReadings, Sensor, are_valid, are_valid_or_missing }
import ./tracks { Tracks }

// Each of these gives a covariance. The long lag sees whole grasps above the sensor's noise, and
// the short one sees quick motions such as a tremor.
const lags = [16, 1]

// Several suggestions are measured at once, on several cores. Few are at first, since keeping one
// makes some of the others out of date.
const min_batch = 4
const max_batch = 64

// The tracks, their sizes and the covariances are those of the recording after the rotations so
// far. `trials` has the sizes that a rotation would give its two channels, until either of them
// changes.
type Search {
  sensor: Sensor,
  readings: [i32],
  tracks: Tracks,
  sizes: List<Size>,
  covariances: List<Covariance>,
  trials: Map<Rotation, (Size, Size)> = Map(),
  rotations: List<Rotation> = [],
}
  claim @tracks.source() == Source { sensor: @sensor, rotations: @rotations, readings: @readings }
  claim @tracks.source().is_valid() and @tracks.has_room()
  claim every rotation in @rotations { rotation.second < @sensor.channels }
  claim each_rotation_pays(@tracks.source())
  claim @sizes.size == @sensor.channels and @covariances.size == lags.size
  claim every covariance in @covariances { covariance.channels() == @sensor.channels }
  // No size is out of date, and nor is any trial.
  claim every channel in 0..@sizes.size {
    @sizes[channel] == channel_cost(@tracks.source(), channel)
  }
  claim every tried, sizes in @trials {
    tried.second < @sensor.channels and are_costs_after(@tracks.source(), tried, sizes)
  }

// Whether each rotation saves more than it takes to describe, given the ones before it.
pub spec fn each_rotation_pays(source: Source) -> Bool {
  every count in 0..source.rotations.size {
    frames_cost(source.after(count + 1)) + rotation_size < frames_cost(source.after(count))
  }
}

data Pair { first: u8, second: u8, coupling: F64 = 0.0 }

spec fn are_pairs_of(pairs: [Pair], channels: Int) -> Bool {
  every pair in pairs { pair.first < pair.second < channels }
}

pub fn train(sensor: Sensor, readings: [i32]) -> Model fails InvalidReadings {
  claim succeeds == are_valid_or_missing(sensor, readings)
  claim if succeeds {
    result.sensor == sensor and each_rotation_pays(source_of(result, readings).filled())
  }

  claim never panics
  claim terminates

  sensor.validate(readings)
  proof stand_ins_are_in_range(Marked { sensor, readings })
  if sensor.mark is none {
    learn(sensor, readings)
  } else {
    learn(sensor, gaps.filled(sensor, readings))
  }
}

fn learn(sensor: Sensor, readings: [i32]) -> Model {
  proved require are_valid(sensor, readings)

  claim result.sensor == sensor and each_rotation_pays(source_of(result, readings))
  claim never panics
  claim terminates

  var search = Search(sensor, readings)
  room = max_rotations(sensor)
  loop {
    decreases room - search.rotations.size

    kept = search.rotations.size
    for guide in 0..lags.size { search.sweep(guide, room) }
    if search.rotations.size == kept { break }
  }

  Model.from_rotations(sensor, search.rotations) else never
}

fn Search.new(sensor: Sensor, readings: [i32]) -> Search {
  proved require are_valid(sensor, readings)

  claim result.sensor == sensor and result.readings == readings and result.rotations == []
  claim never panics
  claim terminates

  tracks = Tracks(sensor, readings)
  covariances = parallel.map(lags, lag => Covariance.measure(readings, sensor.channels, lag))
  Search { sensor, readings, sizes: tracks.sizes(), tracks, covariances }
}

// Tries one covariance's suggestions, until every pair has been turned down.
fn Search.sweep(edit self, guide: Size, room: Size) {
  proved require guide < lags.size and has_room(@sensor, room)

  claim old @rotations.size <= @rotations.size <= max(room, old @rotations.size)
  claim @sensor == old @sensor and @readings == old @readings
  claim never panics
  claim terminates

  var pairs = all_pairs(@sensor.channels), batch = min_batch
  sort_weakest_first(edit pairs, @covariances[guide])
  while @rotations.size < room {
    invariant are_pairs_of(pairs, @sensor.channels) and min_batch <= batch <= max_batch
    decreases (room - @rotations.size, pairs.size)

    rotation = suggestion(pairs.last() else return, @covariances[guide])
    if @needs_trial(rotation) {
      @try_strongest(pairs, guide, batch)
      batch = min(2 * batch, max_batch)
    }

    if @keep_if_it_pays(rotation) {
      sort_weakest_first(edit pairs, @covariances[guide])
      batch = min_batch
    } else {
      _ = pairs.pop()
    }
  }
}

fn all_pairs(channels: ChannelCount) -> List<Pair> {
  claim are_pairs_of(result, channels)
  claim never panics
  claim terminates

  var pairs = List<Pair>()
  for first in 0..channels {
    for second in first + 1..channels { pairs.push(Pair { first: u8(first), second: u8(second) }) }
  }

  pairs
}

fn sort_weakest_first(edit pairs: [Pair], covariance: Covariance) {
  proved require are_pairs_of(pairs, covariance.channels())

  claim are_pairs_of(pairs, covariance.channels())
  claim never panics
  claim terminates

  for edit pair in pairs { pair.coupling = covariance.coupling(pair.first, pair.second) }
  pairs.sort_by(pair => pair.coupling)
}

fn suggestion(pair: Pair, covariance: Covariance) -> Rotation {
  proved require pair.first < pair.second < covariance.channels()

  claim result.second == pair.second
  claim never panics
  claim terminates

  Pair { first, second, .. } = pair
  Rotation { first, second, angle: covariance.separating_angle(first, second) }
}

fn Search.needs_trial(self, rotation: Rotation) -> Bool {
  rotation.angle != 0 and not @trials.has(rotation)
}

// Measures the next few suggestions that need it.
fn Search.try_strongest(edit self, pairs: [Pair], guide: Size, count: Size) {
  proved require are_pairs_of(pairs, @sensor.channels) and guide < lags.size
  proved require has_room(@sensor, @rotations.size + 1)

  claim @sensor == old @sensor and @readings == old @readings and @rotations == old @rotations
  claim never panics
  claim terminates

  var batch = List<Rotation>()
  for pair in reverse pairs {
    invariant every rotation in batch { rotation.second < @sensor.channels }

    rotation = suggestion(pair, @covariances[guide])
    if @needs_trial(rotation) { batch.push(rotation) }
    if batch.size == count { break }
  }

  // `parallel.map` would do the same, but an importer's release can't prove this method with it.
  results = parallel.filled_by(batch.size, index => @tracks.sizes_after(batch[index]))
  prove every index in 0..batch.size {
    are_costs_after(@tracks.source(), batch[index], results[index])
  }

  for index, rotation in batch { @trials[rotation] = results[index] }
}

fn Search.keep_if_it_pays(edit self, rotation: Rotation) -> Bool {
  proved require rotation.second < @sensor.channels and has_room(@sensor, @rotations.size + 1)

  claim @rotations == if result { old @rotations + [rotation] } else { old @rotations }
  claim @sensor == old @sensor and @readings == old @readings
  claim never panics
  claim terminates

  if rotation.angle == 0 { return false }
  Rotation { first, second, .. } = rotation
  (first_size, second_size) = @trials.get(rotation) else @tracks.sizes_after(rotation)
  saving = @sizes[first] + @sizes[second] - (first_size + second_size)
  if saving <= rotation_size { return false }

  spec source = @tracks.source()
  proof only_the_pair_saves(source, rotation, @sensor.channels)
  proof one_more_pays(source, rotation)
  @tracks.rotate(rotation)
  @sizes[first] = first_size
  @sizes[second] = second_size
  prove every channel in 0..@sizes.size {
    @sizes[channel] == channel_cost(source.then(rotation), channel)
  } by {
    other_channels_cost_alike(source, rotation, channel)
  }

  @trials.retain((tried, _) => not share_a_channel(tried, rotation))
  prove every tried, sizes in @trials { are_costs_after(source.then(rotation), tried, sizes) } by {
    trial_stays_true(source, rotation, tried, sizes)
  }

  for edit covariance in @covariances { covariance.rotate(rotation) }
  @rotations.push(rotation)
  @tracks.make_room(@sensor, @readings, @rotations)
  true
}

proof fn one_more_pays(source: Source, rotation: Rotation) {
  require each_rotation_pays(source)
  require frames_cost(source.then(rotation)) + rotation_size < frames_cost(source)

  claim each_rotation_pays(source.then(rotation))
}

fn share_a_channel(a: Rotation, b: Rotation) -> Bool {
  a.first == b.first or a.first == b.second or a.second == b.first or a.second == b.second
}
