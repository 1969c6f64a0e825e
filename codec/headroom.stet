// Works out how many rotations a sensor's frames can go through and stay within `max_magnitude`.
//
// A frame's energy is the sum of the squares of its values, so it limits every one of them. A true
// rotation leaves the energy as it was, and one by lifting adds only a little, whatever its angle.

import ./rows { max_magnitude }
import ./sensor { Sensor }

const max_energy = max_magnitude * max_magnitude

// The most energy that one rotation can leave. The fraction covers the error in its sine, and the
// constant covers its three roundings.
fn grown(energy: Int) -> Int { energy + energy / 128 + 4096 }

pub fn max_rotations(sensor: Sensor) -> Size {
  var energy = sensor.channels * sensor.radius() * sensor.radius(), count = 0
  while grown(energy) <= max_energy {
    decreases max_energy - energy

    energy = grown(energy)
    count += 1
  }

  count
}
