// Defines a whole recording's bytes, as format.stet describes them.

import crc
import leb128

import ../model { Rotation }
import ../sensor { Sensor }
import ./blocks { cost_is_size, frames_bytes }
import ./costs { frames_cost }
import ./sources { Source }

pub spec fn recording_bytes(source: Source) -> [u8] {
  opaque
  magic = if source.sensor.mark is none { "HMT1".bytes } else { "HMT2".bytes }
  checked = magic + contents_bytes(source)
  checked + crc.crc32_of(0, checked).le_bytes()
}

pub spec fn contents_bytes(source: Source) -> [u8] {
  model_bytes(source.sensor, source.rotations)
    + counted_gaps_bytes(source)
    + counted_frames_bytes(source.filled())
}

pub spec fn counted_gaps_bytes(source: Source) -> [u8] {
  if source.sensor.mark is none { return [] }
  listed = source.marked().gaps_bytes(0)
  leb128.encoding(listed.size) + listed
}

pub spec fn counted_frames_bytes(source: Source) -> [u8] {
  leb128.encoding(source.frames()) + frames_bytes(source)
}

pub spec fn model_bytes(sensor: Sensor, rotations: [Rotation]) -> [u8] {
  sensor_bytes(sensor) + rotations_bytes(rotations)
}

pub spec fn sensor_bytes(sensor: Sensor) -> [u8] {
  plain = [u8(sensor.channels)] + u32.wrap(sensor.low).le_bytes() + u32.wrap(sensor.high).le_bytes()
  if sensor.mark is some(mark) { plain + u32.wrap(mark).le_bytes() } else { plain }
}

pub spec fn rotations_bytes(rotations: [Rotation]) -> [u8] {
  u16.wrap(rotations.size).le_bytes() + rotations.flat_map(rotation_bytes)
}

pub spec fn rotation_bytes(rotation: Rotation) -> List<u8> {
  [rotation.first, rotation.second, u8.wrap(rotation.angle)]
}

// A rotation that saves more than its three bytes makes the whole recording smaller.
pub proof fn saving_shrinks_the_recording(source: Source, count: Int) {
  require 0 <= count < source.rotations.size

  spec (before, after) = (source.filled().after(count), source.filled().after(count + 1))

  require frames_cost(after) + 3 < frames_cost(before)

  claim recording_bytes(source.after(count + 1)).size < recording_bytes(source.after(count)).size

  cost_is_size(before)
  cost_is_size(after)
  prove after.rotations == before.rotations + [source.rotations[count]]
  prove before.frames() == after.frames()
}
