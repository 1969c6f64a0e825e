// Holds a training recording channel by channel, and measures what a rotation would do to its size.

import ./exact/costs { are_costs_after, channel_cost }
import ./exact/sources { Source }
import ./model { Rotation }
import ./narrow/rotations { fit_16_bits, fits_with_more }
import ./narrow/tracks as narrow
import ./rows { block_frames }
import ./sensor { Sensor, are_valid }
import ./wide/tracks as wide

pub type Tracks = narrow(narrow.Tracks) | wide(wide.Tracks)

// The recording that the tracks hold, and the rotations that it has been through.
pub spec fn Tracks.source(self) -> Source {
  match self {
    :narrow(tracks) => tracks.source
    :wide(tracks) => tracks.source
  }
}

// Whether they're in 32 bits, or any one more rotation would fit in 16.
pub spec fn Tracks.has_room(self) -> Bool {
  self is :wide(_) or fits_with_more(@source().sensor, @source().rotations, 1)
}

// With fewer frames than this, most of the narrow code's lanes would be empty.
const min_narrow_frames = 4 * block_frames

pub fn Tracks.new(sensor: Sensor, readings: [i32]) -> Tracks {
  proved require are_valid(sensor, readings)

  claim result.source() == Source { sensor, rotations: [], readings } and result.has_room()
  claim never panics
  claim terminates

  if readings.size >= min_narrow_frames * sensor.channels and fit_16_bits(sensor, [], more: 1) {
    return :narrow(narrow.Tracks(sensor, readings))
  }

  :wide(wide.Tracks(sensor, readings))
}

// Moves to 32 bits if one more rotation after these might not fit in 16.
pub fn Tracks.make_room(edit self, sensor: Sensor, readings: [i32], rotations: [Rotation]) {
  proved require @source() == Source { sensor, rotations, readings } and @source().is_valid()
  proved require every rotation in rotations { rotation.second < sensor.channels }

  claim @source() == (old self).source() and @has_room()
  claim never panics
  claim terminates

  if self is :wide(_) or fit_16_bits(sensor, rotations, more: 1) { return }
  var tracks = wide.Tracks(sensor, readings)
  for done, rotation in rotations {
    invariant tracks.source == Source { sensor, rotations: rotations[..done], readings }

    tracks.rotate(rotation)
  }

  self = :wide(tracks)
}

// The bytes that each channel takes when it's encoded.
pub fn Tracks.sizes(self) -> List<Size> {
  claim result.size == @source().sensor.channels
  claim every channel in 0..result.size { result[channel] == channel_cost(@source(), channel) }
  claim never panics
  claim terminates

  match self {
    :narrow(tracks) => tracks.sizes()
    :wide(tracks) => tracks.sizes()
  }
}

pub spec fn Tracks.can_take(self, rotation: Rotation) -> Bool {
  @has_room()
    and rotation.second < @source().sensor.channels
    and @source().then(rotation).is_valid()
}

// The bytes that a rotation's two channels would take after it.
pub fn Tracks.sizes_after(self, rotation: Rotation) -> (Size, Size) {
  proved require @can_take(rotation)

  claim are_costs_after(@source(), rotation, result)
  claim never panics
  claim terminates

  match self {
    :narrow(tracks) => tracks.sizes_after(rotation)
    :wide(tracks) => tracks.sizes_after(rotation)
  }
}

pub fn Tracks.rotate(edit self, rotation: Rotation) {
  proved require @can_take(rotation)

  claim @source() == (old self).source().then(rotation)
  claim never panics
  claim terminates

  match edit self {
    :narrow(tracks) => tracks.rotate(rotation)
    :wide(tracks) => tracks.rotate(rotation)
  }
}
