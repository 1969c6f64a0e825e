// Proves that a model's rotations keep every value within `max_magnitude`. None of this runs.

part of model

// If `after` is `before` with the model's next rotation, then either is exact if the other is.
proof fn step_is_exact(
  model: Model,
  joints: [Int],
  done: Int,
  before: [Row],
  after: [Row],
  frame: Int,
) {
  require is_centered(model.sensor, joints), 0 <= done < model.rotations.size
  require before.size == joints.size, after.size == joints.size, 0 <= frame < block_frames
  require is_one_step(before, after, model.rotations[done], frame)

  spec was = separated(joints, model.rotations[..done])
  spec now = separated(joints, model.rotations[..done + 1])

  claim (frame_of(before, frame) == was) == (frame_of(after, frame) == now)

  spec rotation = model.rotations[done]
  stays_bounded(model.sensor, model.rotations[..done], joints)
  prove now == turned(was, rotation)
  spec first = i32(was[rotation.first])
  spec second = i32(was[rotation.second])
  lifting.rotation_is_exact(first, second, rotation.angle)
  lifting.rotation_is_reversible(first, second, rotation.angle)
  lifting.rotation_is_reversible(
    before[rotation.first][frame],
    before[rotation.second][frame],
    rotation.angle,
  )
}

spec fn is_one_step(before: [Row], after: [Row], rotation: Rotation, frame: Int) -> Bool {
  Rotation { first, second, angle } = rotation
  second < before.size
    and after.size == before.size
    and 0 <= frame < block_frames
    and (after[first][frame], after[second][frame])
      == lifting.rotate(before[first][frame], before[second][frame], angle)
    and every other in 0..before.size {
      other == first or other == second or after[other][frame] == before[other][frame]
    }
}

pub proof fn stays_bounded(sensor: Sensor, rotations: [Rotation], joints: [Int]) {
  require is_centered(sensor, joints), has_room(sensor, rotations.size)

  spec motions = separated(joints, rotations)

  claim every channel in 0..joints.size { is_bounded(motions[channel]) }

  energy_is_limited(sensor, rotations, joints)
  prove every channel in 0..joints.size { is_bounded(motions[channel]) } by {
    prove square(motions[channel]) <= energy_of(motions)
  }
}

pub spec fn square(value: Int) -> Int {
  claim result >= 0

  value * value
}

spec fn energy_of(values: [Int]) -> Int { values.sum(value => square(value)) }

proof fn energy_is_limited(sensor: Sensor, rotations: [Rotation], joints: [Int]) {
  require is_centered(sensor, joints)

  claim energy_of(separated(joints, rotations)) <= energy_limit(sensor, rotations.size)
  decreases rotations.size

  if rotations.last() is some(last) {
    spec earlier = rotations[..rotations.size - 1]
    energy_is_limited(sensor, earlier, joints)
    turning_adds_little(separated(joints, earlier), last)
  } else {
    starting_energy(joints, sensor.radius())
  }
}

proof fn starting_energy(joints: [Int], radius: Int) {
  require every joint in joints { -radius <= joint <= radius }

  claim energy_of(joints) <= joints.size * (radius * radius)
  decreases joints.size

  if joints.last() is some(last) { starting_energy(joints[..joints.size - 1], radius) }
}

proof fn turning_adds_little(values: [Int], rotation: Rotation) {
  claim energy_of(turned(values, rotation)) <= energy_of(values) + energy_of(values) / 128 + 4096

  if rotation.second >= values.size { return }
  rotation_adds_little(values[rotation.first], values[rotation.second], rotation.angle)
  prove energy_of(values.with_item_at(rotation.first, 0).with_item_at(rotation.second, 0)) >= 0
}
