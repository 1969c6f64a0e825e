// A lossless coder for recordings of joint angles. It learns how the joints move together, and
// separates those shared motions with integer rotations that can be undone exactly.
//
// Readings are always one flat list, a frame at a time: each channel's first reading, then each
// channel's second, and so on.

pub module

// This covers all that an importer can call, including the methods of the types below.
must not panic

import ./codec/exact/recordings as exact { recording_bytes, saving_shrinks_the_recording }
import ./codec/exact/sources { source_of }
import ./codec/format
import ./codec/lifting
import ./codec/model as models
import ./codec/sensor as sensors
import ./codec/training

// `Sensor(channels, low, high)` declares how many joints are recorded, and their range.
pub type Sensor = sensors.Sensor
pub type ChannelCount = sensors.ChannelCount

// A sensor, and the rotations that separate its channels.
pub type Model = models.Model
pub type Rotation = models.Rotation
pub type Angle = lifting.Angle

// Decoded readings, and the model that they were encoded with.
pub type Recording = format.Recording

pub type InvalidSensor = sensors.InvalidSensor
pub type InvalidReadings = sensors.InvalidReadings
pub type Damaged = format.Damaged

// Learns rotations from a recording. Each one saves more bytes there than it takes to describe.
pub fn train(sensor: Sensor, readings: [i32]) -> Model fails InvalidReadings {
  claim succeeds == sensors.are_valid(sensor, readings)
  claim if succeeds { result.sensor == sensor }

  // With each rotation in turn, the whole encoded recording is smaller.
  claim if succeeds {
    source = source_of(result, readings)
    every count in 0..result.rotations.size {
      recording_bytes(source.after(count + 1)).size < recording_bytes(source.after(count)).size
    }
  }

  claim never panics
  claim terminates

  model = training.train(sensor, readings)
  spec source = source_of(model, readings)
  prove every count in 0..model.rotations.size {
    recording_bytes(source.after(count + 1)).size < recording_bytes(source.after(count)).size
  } by {
    saving_shrinks_the_recording(source, count)
  }

  model
}

// Encodes any readings that fit the model's sensor. The result includes the model.
pub fn encode(model: Model, readings: [i32]) -> List<u8> fails InvalidReadings {
  claim succeeds == sensors.are_valid(model.sensor, readings)

  // In 16 bits or 32, the bytes are those that unlimited integers give.
  claim if succeeds { result == recording_bytes(source_of(model, readings)) }
  claim never panics
  claim terminates

  format.encode(model, readings)
}

// Returns exactly what was encoded. One byte can stand for at most 64 readings.
pub fn decode(encoded: [u8]) -> Recording fails Damaged {
  claim every saved: Recording {
    if format.is_encoding_of(encoded, saved) { succeeds and result == saved }
  }

  // A wrong checksum is refused, and not even a forgery gives readings that its sensor couldn't.
  claim if succeeds {
    format.has_right_checksum(encoded) and sensors.are_valid(result.model.sensor, result.readings)
  }

  claim if succeeds { result.readings.size <= 64 * encoded.size }
  claim never panics
  claim terminates

  format.decode(encoded)
}

// Any model encodes any readings in its sensor's range, and they come back exactly, with the model.
pub proof fn every_reading_returns(model: Model, readings: [i32]) {
  require readings.size % model.sensor.channels == 0
  require every reading in readings { model.sensor.low <= reading <= model.sensor.high }

  claim decode(encode(model, readings)) == Recording { model, readings }
}
