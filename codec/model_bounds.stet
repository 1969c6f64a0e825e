// Proves that a model's rotations keep every value within `max_magnitude`. None of this runs.

part of model

proof fn stays_bounded(joints: [Row], model: Model, done: Int) {
  require joints.size == model.sensor.channels, 0 <= done <= model.rotations.size

  claim if is_centered(model.sensor, joints) {
    every channel in 0..joints.size {
      every frame in 0..block_frames {
        is_bounded(exact_value(joints, model, done, channel, frame))
      }
    }
  }

  if not is_centered(model.sensor, joints) { return }
  prove every channel in 0..joints.size {
    every frame in 0..block_frames { is_bounded(exact_value(joints, model, done, channel, frame)) }
  } by {
    energy_is_limited(joints, model, done, frame)
    energy_includes(joints, model, done, joints.size, frame, channel)
  }
}

spec fn square(value: Int) -> Int {
  claim result >= 0

  value * value
}

// The sum of the squares of a frame's first few channels, after `done` rotations.
spec fn frame_energy(joints: [Row], model: Model, done: Int, channels: Int, frame: Int) -> Int {
  claim result >= 0

  if channels <= 0 { return 0 }
  frame_energy(joints, model, done, channels - 1, frame)
    + square(exact_value(joints, model, done, channels - 1, frame))
}

proof fn energy_is_limited(joints: [Row], model: Model, done: Int, frame: Int) {
  require joints.size == model.sensor.channels, is_centered(model.sensor, joints)
  require 0 <= done <= model.rotations.size, 0 <= frame < block_frames

  claim frame_energy(joints, model, done, joints.size, frame) <= energy_limit(model.sensor, done)
  decreases done

  if done == 0 {
    starting_energy(joints, model, joints.size, frame)
  } else {
    spec rotation = model.rotations[done - 1]
    energy_is_limited(joints, model, done - 1, frame)
    only_the_pair_changes(joints, model, done, joints.size, frame)
    rotation_adds_little(
      exact_value(joints, model, done - 1, rotation.first, frame),
      exact_value(joints, model, done - 1, rotation.second, frame),
      rotation.angle,
    )
  }
}

proof fn starting_energy(joints: [Row], model: Model, channels: Int, frame: Int) {
  require is_centered(model.sensor, joints), 0 <= channels <= joints.size, 0 <= frame < block_frames

  spec radius = model.sensor.radius()

  claim frame_energy(joints, model, 0, channels, frame) <= channels * (radius * radius)

  decreases channels

  if channels > 0 { starting_energy(joints, model, channels - 1, frame) }
}

// What the last of `done` rotations added to a channel's square.
spec fn gain(joints: [Row], model: Model, done: Int, channel: Int, frame: Int) -> Int {
  square(exact_value(joints, model, done, channel, frame))
    - square(exact_value(joints, model, done - 1, channel, frame))
}

proof fn only_the_pair_changes(joints: [Row], model: Model, done: Int, channels: Int, frame: Int) {
  require 1 <= done <= model.rotations.size, 0 <= channels

  spec first = model.rotations[done - 1].first
  spec second = model.rotations[done - 1].second

  claim frame_energy(joints, model, done, channels, frame)
    == frame_energy(joints, model, done - 1, channels, frame)
      + (if first < channels { gain(joints, model, done, first, frame) } else { 0 })
      + (if second < channels { gain(joints, model, done, second, frame) } else { 0 })

  decreases channels

  if channels > 0 {
    only_the_pair_changes(joints, model, done, channels - 1, frame)
  }
}

proof fn energy_includes(
  joints: [Row],
  model: Model,
  done: Int,
  channels: Int,
  frame: Int,
  channel: Int,
) {
  require 0 <= channel < channels

  claim square(exact_value(joints, model, done, channel, frame))
    <= frame_energy(joints, model, done, channels, frame)
  decreases channels

  if channel < channels - 1 {
    energy_includes(joints, model, done, channels - 1, frame, channel)
  }
}
