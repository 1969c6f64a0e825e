import handmotion { decode, encode }
import random { Rng }

import ../demo/glove { Hand }
import ../tests/helpers/plain_training
import ../tests/helpers/recordings { Session }

fn encoded_size(sensor: Sensor, rotations: [Rotation], readings: [i32]) -> Size {
  model = Model.from_rotations(sensor, rotations) else panic("part of a model is a model")
  encode(model, readings).size
}

// An encoded recording includes its rotations, so it only shrinks if one saves more than it costs.
fn expect_each_rotation_pays(model: Model, readings: [i32]) {
  sizes = List.filled_by(
    model.rotations.size + 1,
    count => encoded_size(model.sensor, model.rotations[..count], readings),
  )
  for count in 1..sizes.size { expect sizes[count] < sizes[count - 1] }
}

type Frames = Int where 0 <= it <= 140
type Bits = Int where 0 <= it <= 19

// Four joints that each have a share of one motion, and their own noise.
fn four_joints(frames: Frames, shared_bits: Bits, own_bits: Bits, edit rng: Rng) -> List<i32> {
  var readings = List<i32>()
  for _ in 0..frames {
    motion = rng.below(1 << shared_bits)
    for joint in 1..=4 {
      readings.push(i32(motion / joint + rng.below(1 << own_bits)))
    }
  }

  readings
}

// In short recordings, many rotations save within a byte or two of their cost.
test "every rotation pays for itself, with or without gaps" (
  frames: Frames,
  shared_bits: Bits,
  own_bits: Bits,
  seed: u32,
) {
  var rng = random.new(seed)
  whole = four_joints(frames, shared_bits, own_bits, edit rng)

  // This one has the strongest motion, so that it's still found among the gaps.
  (gap_mark, chance) = (i32.min_value(), rng.float().powi(3))
  strong = four_joints(frames, 19, own_bits, edit rng)
  gappy = strong.map(reading => if rng.chance(chance) { gap_mark } else { reading })

  cases: List<(i32?, List<i32>)> = [(none, whole), (gap_mark, gappy)]
  for (mark, readings) in cases {
    model = train(Sensor(4, 0, 1_048_575, mark), readings)
    expect_each_rotation_pays(model, readings)
    expect decode(encode(model, readings)).readings == readings
  }
}

test "a rotation that only breaks even is dropped, and one that gains a byte is kept" {
  sensor = Sensor(2, 0, 255)
  rotation = Rotation { first: 0, second: 1, angle: 106 }
  var rng = random.new(1), readings = List<i32>(), gains = Set<Int>()
  for _ in 0..70 {
    readings.grow_by(2, i32(rng.between(120, 135)))
    gain = encoded_size(sensor, [], readings) - encoded_size(sensor, [rotation], readings)
    var search = Search(sensor, readings)
    expect search.keep_if_it_pays(rotation) == (gain > 0)
    gains.add(gain)
  }

  expect gains.has(0) and gains.has(1)
}

test "every rotation pays for itself on a whole hand" {
  var hand = Hand(1)
  lesson = hand.record(6, 25)
  model = train(glove.sensor, lesson)
  expect model.rotations.size > glove.joints
  expect_each_rotation_pays(model, lesson)
}

test "the model is the one that a plain search finds" (session: Session) {
  var rng = random.new(session.seed)
  (model, readings) = Session { ..session, channels: session.channels % 5 + 1 }.record(edit rng)
  expect train(model.sensor, readings).rotations == plain_training.train(model.sensor, readings)
}

test "a whole hand's model is the one that a plain search finds" {
  var hand = Hand(4, independence: 40.0)
  lesson = hand.record(7, 100)
  expect train(glove.sensor, lesson).rotations == plain_training.train(glove.sensor, lesson)
}

test "a search that outgrows 16 bits carries on in 32" {
  var hand = Hand(4)
  lesson = hand.record(12, 25)
  sensor = Sensor(glove.joints, -1250, 5350)
  var search = Search(sensor, lesson)
  expect search.tracks is :narrow(_)
  search.sweep(0, 1000)
  expect search.tracks is :wide(_)
  expect train(sensor, lesson).rotations == plain_training.train(sensor, lesson)
}

test "what's learned from a hand shrinks its next recording by a fifth" {
  var hand = Hand(1)
  model = train(glove.sensor, hand.record(60, 25))
  next = hand.record(240, 25)
  unrotated_size = encoded_size(glove.sensor, [], next)
  expect encoded_size(glove.sensor, model.rotations, next) < unrotated_size * 80 / 100
}

test "a shared tremor is found beneath larger motions that aren't shared" {
  var rng = random.new(1), readings = List<i32>()
  for frame in 0..500 {
    tremor = rng.between(-200, 200)
    for period in [70.0, 110.0] {
      readings.push(
        i32(tremor + (90_000.0 * (F64(frame) / period).sin()).to_int_clamped(-90_000, 90_000))
      )
    }
  }

  sensor = Sensor(2, -100_000, 100_000)
  model = train(sensor, readings)
  expect encoded_size(sensor, model.rotations, readings)
    < encoded_size(sensor, [], readings) * 85 / 100
}

test "nothing is learned from no frames, a still hand or a single joint" {
  expect train(Sensor(3, 0, 9), []).rotations == []
  expect train(Sensor(3, 0, 9), List.filled(300, i32(9))).rotations == []
  expect train(Sensor(1, 0, 9), [0, 9, 3, 7]).rotations == []
}

test "a sweep stops when there's no room for more rotations" {
  var hand = Hand(1)
  var search = Search(glove.sensor, hand.record(4, 25))
  search.sweep(0, 5)
  expect search.rotations.size == 5
}

test "training refuses what encoding does" {
  expect train(Sensor(2, 0, 9), [1, 10]) fails :out_of_range(0, 1)
  expect train(Sensor(2, 0, 9), [1]) fails :incomplete_frame
}
