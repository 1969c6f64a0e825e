// A lossless coder for recordings of joint angles. It learns how the joints move together, and
// separates those shared motions with integer rotations that can be undone exactly.
//
// Readings are always one flat list, a frame at a time: each channel's first reading, then each
// channel's second, and so on.

pub module

// This covers all that an importer can call, including the methods of the types below.
must not panic

import ./codec/damage as damages { has_right_checksum }
import ./codec/exact/recordings as exact { recording_bytes, saving_shrinks_the_recording }
import ./codec/exact/sources { source_of }
import ./codec/format
import ./codec/lifting
import ./codec/model as models
import ./codec/moving { first_misfit, with_new_marks }
import ./codec/narrow/decoder as narrow_decoder
import ./codec/sensor as sensors
import ./codec/training
import ./codec/wide/decoder as wide_decoder

// `Sensor(channels, low, high)` declares how many joints are recorded, and their range. With a
// `mark: -1` too, or any other number outside that range, a reading of the mark is a missing one.
pub type Sensor = sensors.Sensor
pub type ChannelCount = sensors.ChannelCount

// A sensor, and the rotations that separate its channels.
pub type Model = models.Model
pub type Rotation = models.Rotation
pub type Angle = lifting.Angle

// Decoded readings, and the model that they were encoded with.
pub type Recording = format.Recording

pub type InvalidSensor = sensors.InvalidSensor
pub type InvalidReadings = sensors.InvalidReadings
pub type Damaged = damages.Damaged
pub type DifferentChannels = moving.DifferentChannels
pub type MissingReading = moving.MissingReading

// The most readings that `decode` may return, counted as frames times channels. Each takes 4 bytes,
// even if it's missing.
pub type Limit = Int where it >= 0

// These readings take 1 GiB, and are 31 hours of 24 joints at 100 frames a second.
pub const usual_limit = 268_435_456

// A recording says that it has more readings than the limit. It may well be sound, but its first
// values, blocks and gaps haven't been read.
pub data TooLarge { readings: Int, limit: Limit }

TooLarge is Shown {
  fn text(self) -> Text {
    "the recording is too large: its count of readings is {@readings}, and the limit is {@limit}"
  }
}

// Learns rotations from a recording. Each one saves more bytes there than it takes to describe.
pub fn train(sensor: Sensor, readings: [i32]) -> Model fails InvalidReadings {
  claim succeeds == sensors.are_valid_or_missing(sensor, readings)
  claim if succeeds { result.sensor == sensor }

  // With each rotation in turn, the whole encoded recording is smaller.
  claim if succeeds {
    source = source_of(result, readings)
    every count in 0..result.rotations.size {
      recording_bytes(source.after(count + 1)).size < recording_bytes(source.after(count)).size
    }
  }

  claim never panics
  claim terminates

  model = training.train(sensor, readings)
  spec source = source_of(model, readings)
  prove every count in 0..model.rotations.size {
    recording_bytes(source.after(count + 1)).size < recording_bytes(source.after(count)).size
  } by {
    saving_shrinks_the_recording(source, count)
  }

  model
}

// Encodes any readings that fit the model's sensor. The result includes the model.
pub fn encode(model: Model, readings: [i32]) -> List<u8> fails InvalidReadings {
  claim succeeds == sensors.are_valid_or_missing(model.sensor, readings)

  // In 16 bits or 32, the bytes are those that unlimited integers give.
  claim if succeeds { result == recording_bytes(source_of(model, readings)) }

  // This is the only format that a version from before there were marks accepts.
  claim if succeeds {
    "HMT1".bytes.is_prefix_of(result) == (model.sensor.mark is none)
  }

  claim never panics
  claim terminates

  format.encode(model, readings)
}

// Returns exactly what was encoded, unless that's more readings than the limit. One byte can stand
// for at most 64 readings.
pub fn decode(encoded: [u8], limit: Limit = usual_limit) -> Recording fails Damaged | TooLarge {
  claim every saved: Recording {
    if format.is_encoding_of(encoded, saved) {
      if saved.readings.size <= limit {
        succeeds and result == saved
      } else {
        fails TooLarge(refusal) and refusal.readings == saved.readings.size
      }
    }
  }

  // Whatever the bytes, it never returns more than the limit, or calls what's within it too large.
  claim if succeeds { result.readings.size <= limit }
  claim if fails TooLarge(refusal) {
    refusal.limit == limit and refusal.readings > limit and has_right_checksum(encoded)
  }

  // These are what set memory aside for the readings.
  claim before narrow_decoder.decode(_, model, _, frames) {
    frames * model.sensor.channels <= limit
  }

  claim before wide_decoder.decode(_, model, _, frames) { frames * model.sensor.channels <= limit }

  // A wrong checksum is refused, and not even a forgery gives readings that its sensor couldn't.
  claim if succeeds {
    has_right_checksum(encoded)
      and sensors.are_valid_or_missing(result.model.sensor, result.readings)
  }

  claim if succeeds { result.readings.size <= 64 * encoded.size }
  claim never panics
  claim terminates

  outline = format.read_outline(encoded)
  if outline.size() > limit { fail TooLarge { readings: outline.size(), limit } }
  format.read_recording(outline)
}

// Encodes a recording again, with another model. Each missing reading gets the new sensor's mark.
// Every other one keeps its number, and has to be in the new range. The limit is `decode`'s.
pub fn move(encoded: [u8], model: Model, limit: Limit = usual_limit) -> List<u8>
    fails Damaged | TooLarge | DifferentChannels | MissingReading | InvalidReadings {
  // Whatever the bytes, it refuses what decoding does, and otherwise goes by what that returns.
  claim if decode(encoded, limit) fails Damaged(damage) { fails Damaged(same) and same == damage }
  claim if decode(encoded, limit) fails TooLarge(refusal) {
    fails TooLarge(same) and same == refusal
  }

  claim if decode(encoded, limit) returns saved {
    (origin, target) = (saved.model.sensor, model.sensor)
    if origin.channels != target.channels {
      fails DifferentChannels { recording: origin.channels, model: target.channels }
    } else if first_misfit(origin, target, saved.readings) is some(misfit) {
      // It names the first reading that doesn't fit, with a reason that's true of that reading.
      if misfit.reading == origin.mark {
        fails MissingReading { frame: misfit.frame, channel: misfit.channel }
          and target.mark is none
      } else {
        fails :out_of_range(frame, channel)
          and (frame, channel) == (misfit.frame, misfit.channel)
          and not (target.low <= misfit.reading <= target.high)
      }
    } else {
      succeeds and result == encode(model, with_new_marks(origin, target, saved.readings))
    }
  }

  claim never panics
  claim terminates

  var recording = decode(encoded, limit)
  moving.carry_over(recording.model.sensor, model.sensor, edit recording.readings)
  encode(model, recording.readings)
}

// Any model encodes any readings that are in its sensor's range or are its mark. They come back
// exactly, with the model, under any limit that has room for them.
pub proof fn every_reading_returns(model: Model, readings: [i32], limit: Limit) {
  require readings.size % model.sensor.channels == 0, readings.size <= limit
  require every reading in readings {
    model.sensor.low <= reading <= model.sensor.high or reading == model.sensor.mark
  }

  claim decode(encode(model, readings), limit) == Recording { model, readings }
}

// Moving a recording to the model that it was encoded with gives the same bytes.
pub proof fn moving_to_the_same_model_changes_nothing(model: Model, readings: [i32], limit: Limit) {
  require readings.size <= limit

  claim if encode(model, readings) returns encoded { move(encoded, model, limit) == encoded }
}

// Whatever the two ranges and marks, a moved recording has its gaps in just the same places, and
// the same numbers in all the others.
pub proof fn moving_loses_nothing(encoded: [u8], model: Model, limit: Limit) {
  claim if move(encoded, model, limit) returns moved {
    (before, after) = (decode(encoded, limit), decode(moved, limit))
    after.model == model
      and after.readings.size == before.readings.size
      and every at, reading in before.readings {
        was_missing = reading == before.model.sensor.mark
        (after.readings[at] == model.sensor.mark) == was_missing
          and (was_missing or after.readings[at] == reading)
      }
  }
}
