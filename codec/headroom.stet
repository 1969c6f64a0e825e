// Works out how many rotations a sensor's frames can go through and stay within `max_magnitude`.
//
// A frame's energy is the sum of the squares of its values, so it limits every one of them. A true
// rotation leaves the energy as it was, and one by lifting adds only a little, whatever its angle.

import ./rows { max_magnitude }
import ./sensor { Sensor }

pub const max_energy = max_magnitude * max_magnitude

// The most energy that a frame can have after this many rotations. The fraction covers the error in
// a rotation's sine, and the constant covers its three roundings, as energy.stet proves.
pub spec fn energy_limit(sensor: Sensor, rotations: Int) -> Int {
  claim result >= 0

  if rotations <= 0 { return sensor.channels * (sensor.radius() * sensor.radius()) }
  before = energy_limit(sensor, rotations - 1)
  before + before / 128 + 4096
}

pub spec fn has_room(sensor: Sensor, rotations: Int) -> Bool {
  every done in 0..=rotations { energy_limit(sensor, done) <= max_energy }
}

// The most rotations that there's room for. Counting stops early if it reaches `enough`.
pub fn max_rotations(sensor: Sensor, enough: Size? = none) -> Size {
  claim has_room(sensor, result)
  claim result == enough or energy_limit(sensor, result + 1) > max_energy

  var energy = sensor.channels * (sensor.radius() * sensor.radius()), count = 0
  loop {
    invariant energy == energy_limit(sensor, count) and has_room(sensor, count)
    decreases max_energy - energy

    energy += energy / 128 + 4096
    if energy > max_energy or count == enough { return count }
    count += 1
  }
}

// The limit at least doubles in every 128 rotations, so their count fits the format's two bytes.
pub proof fn rotations_are_few(sensor: Sensor, rotations: Int) {
  require has_room(sensor, rotations)

  claim rotations <= 65_535

  limit_doubles(sensor, 35)
}

proof fn limit_doubles(sensor: Sensor, times: Int) {
  require 0 <= times <= 35

  claim energy_limit(sensor, 1 + 128 * times) >= 4096 << times
  decreases times

  if times == 0 { return }
  limit_doubles(sensor, times - 1)
  limit_grows(sensor, 1 + 128 * (times - 1), 128)
}

proof fn limit_grows(sensor: Sensor, done: Int, more: Int) {
  require done >= 0, more >= 0

  spec start = energy_limit(sensor, done)

  claim energy_limit(sensor, done + more) >= start + more * (start / 128 + 1)

  decreases more

  if more > 0 { limit_grows(sensor, done, more - 1) }
}
