// Writes the bytes of a still recording directly, since its readings may not fit in memory.

import crc
import leb128

import ../../codec/sensor { Sensor }

// A row whose residuals are all zero, and one whose 30 low bits are missing.
pub const still_row = u8(31)
pub const nonsense_row = u8(30)

// A recording with no rotations, whose readings stay at the center. It lacks only its checksum.
pub fn contents(sensor: Sensor, frames: Size, row: u8 = still_row) -> List<u8> {
  var bytes = header(sensor, frames)
  bytes.grow_by(sensor.channels, 0)
  bytes.grow_by(sensor.channels * frames.ceil_div(64), row)
  bytes
}

// All that comes before the first values.
pub fn header(sensor: Sensor, frames: Size) -> List<u8> {
  var bytes = concat(["HMT1", [u8(sensor.channels)]])
  bytes.put_le32(u32.wrap(sensor.low))
  bytes.put_le32(u32.wrap(sensor.high))
  bytes.put_le16(0)
  leb128.put(edit bytes, u64(frames))
  bytes
}

pub fn sealed(bytes: [u8]) -> List<u8> { concat([bytes, crc.crc32(0, bytes).le_bytes()]) }
