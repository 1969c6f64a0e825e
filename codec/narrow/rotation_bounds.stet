// Proves that the rotations which `fit_16_bits` accepts keep every value within `narrow_limit`,
// and so never overflow. None of this runs.
//
// A layer of rotations can multiply a pair's energy by 129/128. So the proof weighs each channel's
// square by that fraction for each layer that it has yet to reach. Only rounding adds to that
// total.

part of rotations

// The test that `fit_16_bits` makes. `stays_narrow` says what follows from it.
pub spec fn is_sure_to_fit(sensor: Sensor, rotations: [Rotation]) -> Bool {
  fits_with_more(sensor, rotations, 0)
}

pub spec fn fits_with_more(sensor: Sensor, rotations: [Rotation], more: Int) -> Bool {
  opaque
  grown(rounded_energy(sensor, rotations.size + more), depth_of(rotations) + more)
    <= narrow_limit * narrow_limit
}

pub proof fn stays_narrow(sensor: Sensor, rotations: [Rotation], joints: [Int]) {
  require is_sure_to_fit(sensor, rotations), is_centered(sensor, joints)

  spec motions = separated(joints, rotations)

  claim every channel in 0..joints.size { is_narrow(motions[channel]) }

  spec depth = depth_of(rotations)
  spec start = rounded_energy(sensor, rotations.size)
  weighted_energy_is_limited(sensor, rotations, joints, depth)
  growth_covers_weights(start, depth)
  prove every channel in 0..joints.size { is_narrow(motions[channel]) } by {
    weighted_energy_includes(rotations, joints, depth, joints.size, channel)
    weights_fall(depth, layer_of(rotations, channel), depth)
    small_square_is_narrow(
      motions[channel],
      weight(depth, layer_of(rotations, channel)),
      weight(depth, depth),
      grown(start, depth),
    )
  }
}

pub proof fn fewer_fit(sensor: Sensor, rotations: [Rotation], count: Int) {
  require is_sure_to_fit(sensor, rotations), 0 <= count <= rotations.size

  claim is_sure_to_fit(sensor, rotations[..count])
  decreases rotations.size

  if count == rotations.size { return }
  spec earlier = rotations[..rotations.size - 1]
  growth_is_monotonic(
    rounded_energy(sensor, earlier.size),
    depth_of(earlier),
    rounded_energy(sensor, rotations.size),
    depth_of(rotations),
  )
  fewer_fit(sensor, earlier, count)
}

// Within `narrow_limit`, none of a rotation's three steps overflows.
pub proof fn rotation_is_exact(first: i16, second: i16, angle: Angle) {
  require is_narrow(first), is_narrow(second)

  spec pair = rotated(first, second, turn_of(angle))

  claim (Int(pair.0), Int(pair.1)) == exact_rotation(first, second, angle)

  scale_is_exact(second, angle)
  spec sheared = i16(first + exact_scale(second, angle))
  scale_is_exact(sheared, sine_of(angle))
  product_is_within(second, narrow_limit, angle, max_angle)
  product_is_within(sheared, 23_167, sine_of(angle), 181)
  scale_is_exact(i16(second - exact_scale(sheared, sine_of(angle))), angle)
  rotation_adds_little(first, second, angle)
  product_is_within(first, narrow_limit, first, narrow_limit)
  prove -30_000 <= exact_rotation(first, second, angle).0 <= 30_000
}

proof fn scale_is_exact(value: i16, factor: Int) {
  require -181 <= factor <= 181

  claim scale(value, i16(128 * factor)) == exact_scale(value, factor)
}

// If `after` is `before` with the model's next rotation, then either is exact if the other is.
proof fn step_is_exact(
  model: Model,
  joints: [Int],
  done: Int,
  before: [Strip],
  after: [Strip],
  frame: Int,
) {
  require is_sure_to_fit(model.sensor, model.rotations), 0 <= done < model.rotations.size
  require before.size >= model.sensor.channels, after.size == before.size, 0 <= frame < strip_frames
  require is_one_step(before, after, model.rotations[done], frame)

  spec was = separated(joints, model.rotations[..done])
  spec now = separated(joints, model.rotations[..done + 1])
  spec channels = model.sensor.channels

  claim if is_centered(model.sensor, joints) {
    (frame_of(before, channels, frame) == was) == (frame_of(after, channels, frame) == now)
  }

  if not is_centered(model.sensor, joints) { return }
  spec rotation = model.rotations[done]
  fewer_fit(model.sensor, model.rotations, done)
  stays_narrow(model.sensor, model.rotations[..done], joints)
  spec first = i16(was[rotation.first])
  spec second = i16(was[rotation.second])
  spec turn = turn_of(rotation.angle)
  rotation_is_exact(first, second, rotation.angle)
  rotation_is_reversible(first, second, turn)
  rotation_is_reversible(
    value_of(before[rotation.first], frame),
    value_of(before[rotation.second], frame),
    turn,
  )
}

spec fn is_one_step(before: [Strip], after: [Strip], rotation: Rotation, frame: Int) -> Bool {
  Rotation { first, second, angle } = rotation
  second < before.size
    and after.size == before.size
    and 0 <= frame < strip_frames
    and (value_of(after[first], frame), value_of(after[second], frame))
      == rotated(value_of(before[first], frame), value_of(before[second], frame), turn_of(angle))
    and every other in 0..before.size {
      other == first or other == second or after[other] == before[other]
    }
}

// The layer of the last rotation that changed a channel.
spec fn layer_of(rotations: [Rotation], channel: Int) -> Int {
  claim 0 <= result <= rotations.size

  last = rotations.last() else return 0
  earlier = rotations[..rotations.size - 1]
  if channel != last.first and channel != last.second { return layer_of(earlier, channel) }
  max(layer_of(earlier, last.first), layer_of(earlier, last.second)) + 1
}

spec fn depth_of(rotations: [Rotation]) -> Int {
  claim 0 <= result <= rotations.size
  claim every channel in 0..max_channels + 1 { layer_of(rotations, channel) <= result }

  last = rotations.last() else return 0
  max(depth_of(rotations[..rotations.size - 1]), layer_of(rotations, last.first))
}

// A frame's greatest energy, with all that some rotations' roundings could add to it.
spec fn rounded_energy(sensor: Sensor, rotations: Int) -> Int {
  claim result >= 4096 * rotations

  sensor.channels * square(sensor.radius()) + 4096 * rotations
}

spec fn grown(energy: Int, layers: Int) -> Int {
  claim if energy >= 0 { result >= energy }

  if layers <= 0 { return energy }
  before = grown(energy, layers - 1)
  before + before / 128 + 1
}

proof fn growth_is_monotonic(energy: Int, layers: Int, more_energy: Int, more_layers: Int) {
  require 0 <= energy <= more_energy, 0 <= layers <= more_layers

  claim grown(energy, layers) <= grown(more_energy, more_layers)
  decreases layers

  if layers > 0 {
    growth_is_monotonic(energy, layers - 1, more_energy, more_layers - 1)
  }
}

// 128^layer * 129^(depth - layer).
spec fn weight(depth: Int, layer: Int) -> Int {
  claim result >= 1

  if depth <= 0 {
    1
  } else if layer >= depth {
    128 * weight(depth - 1, depth - 1)
  } else {
    129 * weight(depth - 1, layer)
  }
}

proof fn next_weight(depth: Int, layer: Int) {
  require 0 <= layer < depth

  claim 129 * weight(depth, layer + 1) == 128 * weight(depth, layer)
  decreases depth

  if layer + 1 < depth { next_weight(depth - 1, layer) }
}

proof fn weights_fall(depth: Int, layer: Int, later: Int) {
  require 0 <= layer <= later <= depth

  claim layer == later or 129 * weight(depth, later) <= 128 * weight(depth, layer)
  decreases later

  if layer == later { return }
  weights_fall(depth, layer, later - 1)
  next_weight(depth, later - 1)
}

proof fn growth_covers_weights(energy: Int, depth: Int) {
  require energy >= 0, depth >= 0

  claim energy * weight(depth, 0) <= grown(energy, depth) * weight(depth, depth)
  decreases depth

  if depth == 0 { return }
  growth_covers_weights(energy, depth - 1)
}

spec fn weighted_square(rotations: [Rotation], joints: [Int], depth: Int, channel: Int) -> Int {
  claim result >= 0

  square(separated(joints, rotations).get(channel) else 0)
    * weight(depth, layer_of(rotations, channel))
}

// The total for a frame's first few channels.
spec fn weighted_energy(rotations: [Rotation], joints: [Int], depth: Int, channels: Int) -> Int {
  claim result >= 0

  if channels <= 0 { return 0 }
  weighted_energy(rotations, joints, depth, channels - 1)
    + weighted_square(rotations, joints, depth, channels - 1)
}

proof fn weighted_energy_includes(
  rotations: [Rotation],
  joints: [Int],
  depth: Int,
  channels: Int,
  channel: Int,
) {
  require 0 <= channel < channels

  claim weighted_square(rotations, joints, depth, channel)
    <= weighted_energy(rotations, joints, depth, channels)
  decreases channels

  if channel < channels - 1 {
    weighted_energy_includes(rotations, joints, depth, channels - 1, channel)
  }
}

proof fn weighted_energy_is_limited(
  sensor: Sensor,
  rotations: [Rotation],
  joints: [Int],
  depth: Int,
) {
  require is_centered(sensor, joints), depth_of(rotations) <= depth

  claim weighted_energy(rotations, joints, depth, joints.size)
    <= rounded_energy(sensor, rotations.size) * weight(depth, 0)
  decreases rotations.size

  if rotations.size == 0 {
    starting_energy(sensor, joints, depth, joints.size)
    return
  }

  spec last = rotations[rotations.size - 1]
  spec earlier = rotations[..rotations.size - 1]
  weighted_energy_is_limited(sensor, earlier, joints, depth)
  only_the_pair_changes(rotations, joints, depth, joints.size)
  pair_gains_little(rotations, joints, depth)
}

proof fn starting_energy(sensor: Sensor, joints: [Int], depth: Int, channels: Int) {
  require is_centered(sensor, joints), 0 <= channels <= joints.size

  claim weighted_energy([], joints, depth, channels)
    <= channels * square(sensor.radius()) * weight(depth, 0)
  decreases channels

  if channels == 0 { return }
  starting_energy(sensor, joints, depth, channels - 1)
}

// What the last rotation added to a channel's weighted square.
spec fn gain(rotations: [Rotation], joints: [Int], depth: Int, channel: Int) -> Int {
  require rotations.size > 0

  weighted_square(rotations, joints, depth, channel)
    - weighted_square(rotations[..rotations.size - 1], joints, depth, channel)
}

proof fn only_the_pair_changes(rotations: [Rotation], joints: [Int], depth: Int, channels: Int) {
  require rotations.size > 0, channels >= 0

  spec last = rotations[rotations.size - 1]

  claim weighted_energy(rotations, joints, depth, channels)
    == weighted_energy(rotations[..rotations.size - 1], joints, depth, channels)
      + (if last.first < channels { gain(rotations, joints, depth, last.first) } else { 0 })
      + (if last.second < channels { gain(rotations, joints, depth, last.second) } else { 0 })

  decreases channels

  if channels > 0 {
    only_the_pair_changes(rotations, joints, depth, channels - 1)
  }
}

proof fn pair_gains_little(rotations: [Rotation], joints: [Int], depth: Int) {
  require rotations.size > 0, depth_of(rotations) <= depth

  spec last = rotations[rotations.size - 1]

  claim gain(rotations, joints, depth, last.first) + gain(rotations, joints, depth, last.second)
    <= 4096 * weight(depth, 0)

  spec earlier = rotations[..rotations.size - 1]
  spec values = separated(joints, earlier)
  spec layer = layer_of(rotations, last.first)
  spec first_weight = weight(depth, layer_of(earlier, last.first))
  spec second_weight = weight(depth, layer_of(earlier, last.second))
  weights_fall(depth, layer_of(earlier, last.first), layer)
  weights_fall(depth, layer_of(earlier, last.second), layer)
  weights_fall(depth, 0, layer)
  if last.second >= joints.size {
    scaling_keeps_order(weight(depth, layer), first_weight, square(values.get(last.first) else 0))
    return
  }

  spec a = values[last.first]
  spec b = values[last.second]
  spec pair = exact_rotation(a, b, last.angle)
  rotation_adds_little(a, b, last.angle)
  scaling_keeps_order(
    128 * (square(pair.0) + square(pair.1)),
    129 * (square(a) + square(b)) + 128 * 4095,
    weight(depth, layer),
  )
  prove gain(rotations, joints, depth, last.first)
    == square(pair.0) * weight(depth, layer) - square(a) * first_weight
  prove gain(rotations, joints, depth, last.second)
    == square(pair.1) * weight(depth, layer) - square(b) * second_weight
}

proof fn small_square_is_narrow(value: Int, own_weight: Int, least_weight: Int, energy: Int) {
  require 1 <= least_weight <= own_weight, square(value) * own_weight <= energy * least_weight
  require energy <= narrow_limit * narrow_limit

  claim is_narrow(value)
}

proof fn scaling_keeps_order(small: Int, large: Int, factor: Int) {
  require small <= large, factor >= 0

  claim small * factor <= large * factor
}
