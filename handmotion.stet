// A lossless coder for recordings of joint angles. It learns how the joints move together, and
// separates those shared motions with integer rotations that can be undone exactly.
//
// Readings are always one flat list, a frame at a time: each channel's first reading, then each
// channel's second, and so on.

pub module

import ./codec/format
import ./codec/lifting
import ./codec/model as models
import ./codec/sensor as sensors
import ./codec/training

// `Sensor(channels, low, high)` declares how many joints are recorded, and their range.
pub type Sensor = sensors.Sensor
pub type ChannelCount = sensors.ChannelCount

// A sensor, and the rotations that separate its channels.
pub type Model = models.Model
pub type Rotation = models.Rotation
pub type Angle = lifting.Angle

// Decoded readings, and the model that they were encoded with.
pub type Recording = format.Recording

pub type InvalidSensor = sensors.InvalidSensor
pub type InvalidReadings = sensors.InvalidReadings
pub type Damaged = format.Damaged

// Learns rotations from a recording. Each one saves more bytes there than it takes to describe.
pub fn train(sensor: Sensor, readings: [i32]) -> Model fails InvalidReadings {
  claim succeeds == sensors.are_valid(sensor, readings)
  claim never panics

  training.train(sensor, readings)
}

// Encodes any readings that fit the model's sensor. The result includes the model.
pub fn encode(model: Model, readings: [i32]) -> List<u8> fails InvalidReadings {
  claim succeeds == sensors.are_valid(model.sensor, readings)

  format.encode(model, readings)
}

// Returns exactly what was encoded. One byte can stand for at most 64 readings.
pub fn decode(encoded: [u8]) -> Recording fails Damaged {
  claim never panics
  claim terminates

  format.decode(encoded)
}
