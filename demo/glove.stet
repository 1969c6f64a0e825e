// A simulated data glove, for the demo, the benchmark and the tests. Its hand moves smoothly from
// one grasp to the next, and every grasp is a mix of the same few motions.

import handmotion { Sensor }
import random { Rng }

pub const joints = 24

// Readings have 12 bits, and stop at 0 and at this.
pub const highest_reading = 4095

pub const sensor = Sensor(joints, 0, highest_reading)

const motions = 4
const noise = 1.5  // The standard deviation of a reading's error.

// How far a joint turns with each motion, from where it rests.
type Joint { rest: F64, weights: List<F64> }

pub type Hand { joints: List<Joint>, independence: F64, rng: Rng }

// In each grasp, a joint also strays by up to `independence` from where the shared motions put it.
pub fn Hand.new(seed: Int, independence: F64 = 0.0) -> Hand {
  var rng = random.new(seed)
  anatomy = List.filled_by(joints, _ => Joint {
    rest: 1500.0 + 1000.0 * rng.float(),
    weights: List.filled_by(motions, _ => 500.0 * rng.normal()),
  })

  Hand { joints: anatomy, independence, rng }
}

// Each call records new grasps by the same hand.
pub fn Hand.record(edit self, seconds: Size, frames_per_second: Size) -> List<i32> {
  require frames_per_second >= 10

  frames = seconds * frames_per_second
  var readings = List<i32>(), grasp = List.filled(motions, 0.0)
  var strays = List.filled(joints, 0.0)
  readings.reserve_exact(frames * joints)
  while readings.size < frames * joints {
    next = List.filled_by(motions, _ => 2.0 * @rng.float() - 1.0)
    next_strays = List.filled_by(joints, _ => @stray())
    reach_frames = @rng.between(50, 120) * frames_per_second / 100
    hold_frames = @rng.between(10, 60) * frames_per_second / 100
    for frame in 0..reach_frames + hold_frames {
      progress = minimum_jerk(min(F64(frame) / F64(reach_frames), 1.0))
      pose = List.filled_by(motions, i => grasp[i] + progress * (next[i] - grasp[i]))
      for index, joint in @joints {
        stray = strays[index] + progress * (next_strays[index] - strays[index])
        reading = joint.measure(pose, stray, edit @rng)
        if readings.size < frames * joints { readings.push(reading) }
      }
    }

    (grasp, strays) = (next, next_strays)
  }

  readings
}

fn Hand.stray(edit self) -> F64 {
  if @independence == 0.0 { 0.0 } else { @independence * (2.0 * @rng.float() - 1.0) }
}

fn Joint.measure(self, pose: [F64], stray: F64, edit rng: Rng) -> i32 {
  var angle = @rest + stray + noise * rng.normal()
  for motion, weight in @weights { angle += weight * pose[motion] }
  i32(angle.round().to_int_clamped(0, highest_reading))
}

// The usual model of a human reach, which goes from 0 to 1 as time does.
fn minimum_jerk(time: F64) -> F64 { time.powi(3) * (10.0 - 15.0 * time + 6.0 * time * time) }
