# handmotion

A lossless coder for recordings of finger joint angles, as a Stet package. Most grasps mix only a few
motions, so it learns rotations between pairs of joints that gather those motions into a few channels.
Each rotation is three rounded additions that can be undone exactly. The channels are then predicted
over time and Rice coded in blocks of 64 frames. Encoding and decoding use only integers.

## Using it

Add it to your project with `stet add PATH/TO/THIS/FOLDER lab/handmotion`.

```stet
import lab/handmotion { Sensor }

fn main() {
  // Three joints that read from 0 to 4095. Readings are one flat list, a frame at a time.
  sensor = Sensor(3, 0, 4095)
  var readings = List<i32>()
  for frame in 0..1000 {
    curl = i32(frame * frame % 2000)
    readings.extend([curl, 2 * curl, 4095 - curl])
  }

  model = handmotion.train(sensor, readings)
  encoded = handmotion.encode(model, readings)
  decoded = handmotion.decode(encoded)
  Console.print("{encoded.size} bytes, exact: {decoded.readings == readings}")
}
```

| Call | What it does | It fails with |
|-|-|-|
| `Sensor(channels, low, high)` | Declares 1 to 255 channels, and a range of up to 2^20 values | `InvalidSensor` |
| `train(sensor, readings)` | Learns a `Model`, whose `rotations` you can read | `InvalidReadings` |
| `Model.untrained(sensor)` | Makes a model with no rotations | |
| `encode(model, readings)` | Returns bytes that include the model and a checksum | `InvalidReadings` |
| `decode(bytes)` | Returns the `readings` and their `model` | `Damaged` |

A model codes any recording from its sensor exactly, and a minute of varied grasps was enough to train
one in the demo. To save a model, encode no readings with it, and later take `decode(saved).model`.
The format is described at the top of codec/format.stet.

## The demo

    stet build demo/main.stet -o tmp/demo && tmp/demo
    stet build demo/benchmark.stet -o tmp/benchmark && tmp/benchmark

Both use a simulated 12-bit glove with 24 joints. We had no real recordings. The demo trains on one
minute, and codes ten new ones. In bits a reading, of which the glove's noise alone needs about 2.7:

| Frames a second | Raw | Prediction alone | With rotations |
|-:|-:|-:|-:|
| 25 | 12 | 4.96 | 3.84 |
| 100 | 12 | 3.70 | 3.49 |

## Speed

Where a frame is sure to fit in 16 bits through all of a model's rotations, as with 24 joints of 12
bits, the code in codec/narrow/ does the work. Anything else takes the 32-bit code in codec/, which
encodes and decodes several times slower. Both give the same models, bytes and readings. Training,
and a long recording in 16 bits, use several cores, and `STET_CORES` limits how many.

The benchmark times a lab's archive of eight wearers at 100 frames a second. On four shared cores of
an x86-64 server with AVX-512, it takes about 2.6 s in all, and 3.8 s with only AVX2:

| For each wearer | Time |
|-|-:|
| Train on five minutes | 16 ms |
| Encode an hour, which is 8.6 million readings | 11 ms |
| Decode that hour | 8 ms |
| Encode 300 trials of 3 to 10 seconds | 13 ms |
| Decode those trials | 7 ms |

To decode in parts, one core skims ahead of the others. With only one, the hour takes about 23 ms.

## What's proved

- A rotation of a pair of values can always be undone exactly, in 16 bits or 32.
- When the 32-bit code encodes readings in the declared range, no rotation and no prediction
  overflows, whatever the model: each gives the number that unlimited integers would.
- `train` and `encode` refuse readings just when one is out of range or the last frame is incomplete.
- No bytes can make `decode` panic or run forever, short of running out of memory or stack. Its only
  recursion is at most 16 calls deep.

## What's only tested

- The 16-bit code gives the same answers as the 32-bit code, even for forged recordings. That's all
  that checks it for overflow, and it's the code that a 12-bit glove uses.
- A whole recording returns exactly, including at the limits of the widest range. That's tested with
  the real decoder, and with a plain one whose numbers can't wrap. Those tests are also all that checks
  for overflow in the Rice codes and in decoding.
- Each rotation saves more than its three bytes. Training measures that before it keeps one, and the
  tests measure it again by encoding with and without it.
- The encoder picks good predictors and codes, and training finds shared motions.
- Damaged recordings are refused. The checksum is a CRC-32, which doesn't stop a deliberate change.
- Only training uses floats.
- `train` and `encode` don't panic. Some of their indexes and sums are checked at run time.
