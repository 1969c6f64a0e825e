// Defines the motions that a recording's readings are turned into, and cuts them into windows.

import ../headroom { has_room }
import ../lifting { exact_rotation }
import ../model { Model, Rotation, separated, stays_bounded }
import ../narrow/rotations { is_sure_to_fit, stays_narrow }
import ../narrow/vectors { narrow_limit }
import ../rows { block_frames, history, max_magnitude }
import ../sensor { Sensor, are_valid, is_centered }
import ./gaps { Marked }
import ./windows { Window, item }

// All that goes into a recording.
pub spec data Source { sensor: Sensor, rotations: List<Rotation>, readings: List<i32> }

pub spec fn source_of(model: Model, readings: [i32]) -> Source {
  Source { sensor: model.sensor, rotations: model.rotations, readings }
}

pub spec fn Source.then(self, rotation: Rotation) -> Source {
  Source { ..self, rotations: @rotations + [rotation] }
}

// The same recording with only its first few rotations.
pub spec fn Source.after(self, count: Int) -> Source {
  require 0 <= count <= @rotations.size

  Source { ..self, rotations: @rotations[..count] }
}

pub spec fn Source.marked(self) -> Marked { Marked { sensor: @sensor, readings: @readings } }

// The same recording with a stand-in for each missing reading. Only this one has motions.
pub spec fn Source.filled(self) -> Source { Source { ..self, readings: @marked().filled() } }

pub spec fn Source.is_valid(self) -> Bool {
  are_valid(@sensor, @readings) and has_room(@sensor, @rotations.size)
}

pub spec fn Source.is_narrow(self) -> Bool {
  are_valid(@sensor, @readings) and is_sure_to_fit(@sensor, @rotations)
}

pub spec fn Source.frames(self) -> Int {
  opaque

  claim 0 <= result <= @readings.size

  @readings.size / @sensor.channels
}

pub spec fn blocks_for(frames: Int) -> Int { (frames + block_frames - 1) / block_frames }

pub spec fn frames_in(block: Int, frames: Int) -> Int {
  (frames - block * block_frames).clamp(0, block_frames)
}

// One reading, less the sensor's center.
pub spec fn Source.joint(self, channel: Int, frame: Int) -> Int {
  @sensor.reading_in(@readings, channel, frame) - @sensor.center()
}

pub spec fn Source.joints(self, frame: Int) -> [Int] {
  opaque

  claim result.size == @sensor.channels
  claim every channel in 0..result.size { result[channel] == @joint(channel, frame) }
  claim if are_valid(@sensor, @readings) { is_centered(@sensor, result) }

  range_list(0, @sensor.channels).map(channel => @joint(channel, frame))
}

// Each channel has its first value in all the frames before the recording.
pub spec fn Source.motion(self, channel: Int, frame: Int) -> Int {
  opaque
  item(separated(@joints(max(frame, 0)), @rotations), channel)
}

pub spec fn Source.window(self, channel: Int, block: Int) -> Window {
  opaque
  spec first = block * block_frames

  claim result.before.size == history and result.values.size == frames_in(block, @frames())
  claim every at in 0..history { result.before[at] == @motion(channel, first - history + at) }
  claim every at in 0..result.values.size { result.values[at] == @motion(channel, first + at) }

  Window {
    before: range_list(0, history).map(at => @motion(channel, block * block_frames - history + at)),
    values: range_list(0, frames_in(block, @frames()))
      .map(at => @motion(channel, block * block_frames + at)),
  }
}

// No value overflows, in 32 bits or, if `fit_16_bits` says so, in 16.
pub proof fn motion_is_bounded(source: Source, channel: Int, frame: Int) {
  claim if source.is_valid() { source.motion(channel, frame).abs() <= max_magnitude }
  claim if source.is_narrow() { vectors.is_narrow(source.motion(channel, frame)) }

  spec joints = source.joints(max(frame, 0))
  if source.is_valid() { stays_bounded(source.sensor, source.rotations, joints) }
  if source.is_narrow() { stays_narrow(source.sensor, source.rotations, joints) }
}

pub proof fn window_is_bounded(source: Source, channel: Int, block: Int) {
  claim if source.is_valid() { source.window(channel, block).is_within(max_magnitude) }
  claim if source.is_narrow() { source.window(channel, block).is_within(narrow_limit) }

  prove every frame in block * block_frames - history..(block + 1) * block_frames {
    (if source.is_valid() { source.motion(channel, frame).abs() <= max_magnitude })
      and if source.is_narrow() { vectors.is_narrow(source.motion(channel, frame)) }
  } by {
    motion_is_bounded(source, channel, frame)
  }
}

// One more rotation turns its two channels, and leaves the others alone.
pub proof fn rotation_turns_its_pair(source: Source, rotation: Rotation, frame: Int) {
  require rotation.second < source.sensor.channels

  spec after = source.then(rotation)

  claim (after.motion(rotation.first, frame), after.motion(rotation.second, frame))
    == exact_rotation(
      source.motion(rotation.first, frame),
      source.motion(rotation.second, frame),
      rotation.angle,
    )
  claim every other in 0..source.sensor.channels {
    rotation.turns(other) or after.motion(other, frame) == source.motion(other, frame)
  }

  claim after.frames() == source.frames()
}
