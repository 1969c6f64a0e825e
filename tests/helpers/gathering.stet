// The rotations that make the largest values, for tests of what fits in each width.

import ../../codec/model { Rotation }

// Gathers all that the joints share into the first, by 45 degrees at a time, in layers of pairs.
pub fn gathering(joints: Int) -> List<Rotation> {
  var rotations = List<Rotation>()
  for layer in 0..8 {
    for first in 0..joints - (1 << layer) by 2 << layer {
      rotations.push(Rotation { first: u8(first), second: u8(first + (1 << layer)), angle: 106 })
    }
  }

  rotations
}
