# handmotion

A lossless coder for recordings of finger joint angles, as a Stet package. Most grasps mix only a few
motions, so it learns rotations between pairs of joints that gather those motions into a few channels.
Each rotation is three rounded additions that can be undone exactly. The channels are then predicted
over time and Rice coded in blocks of 64 frames. Encoding and decoding use only integers.

## Using it

Add it to your project with `stet add PATH/TO/THIS/FOLDER lab/handmotion`.

```stet
import lab/handmotion { Sensor }

fn main() {
  // Three joints that read from 0 to 4095. Readings are one flat list, a frame at a time.
  sensor = Sensor(3, 0, 4095)
  var readings = List<i32>()
  for frame in 0..1000 {
    curl = i32(frame * frame % 2000)
    readings.extend([curl, 2 * curl, 4095 - curl])
  }

  model = handmotion.train(sensor, readings)
  encoded = handmotion.encode(model, readings)
  decoded = handmotion.decode(encoded)
  Console.print("{encoded.size} bytes, exact: {decoded.readings == readings}")
}
```

| Call | What it does | It fails with |
|-|-|-|
| `Sensor(channels, low, high)` | Declares 1 to 255 channels, and a range of up to 2^20 values | `InvalidSensor` |
| `Sensor(channels, low, high, mark)` | Also declares a number that means "missing" | `InvalidSensor` |
| `train(sensor, readings)` | Learns a `Model`, whose `rotations` you can read | `InvalidReadings` |
| `Model.untrained(sensor)` | Makes a model with no rotations | |
| `Model.from_rotations(sensor, rotations)` | Makes a model, or returns none if they don't suit the sensor | |
| `encode(model, readings)` | Returns bytes that include the model and a checksum | `InvalidReadings` |
| `decode(bytes)`, `decode(bytes, limit)` | Returns the `readings` and their `model` | `Damaged`, `TooLarge` |
| `move(bytes, model)`, `move(bytes, model, limit)` | Returns a recording encoded with another model | `Damaged`, `TooLarge`, `DifferentChannels`, `MissingReading`, `InvalidReadings` |

A model codes any recording from its sensor exactly, and a minute of varied grasps was enough to train
one in the demo. To save a model, encode no readings with it, and later take `decode(saved).model`.
The format is described at the top of codec/format.stet.

Your program's `stet release` proves part of the package again, which takes a minute or so the first time.

## Missing readings

A sensor may declare one `mark`, which is any 32-bit number outside its range. A glove that drops to 0
is `Sensor(24, 1, 4095, mark: 0)`. Any reading may then be the mark, in training or in encoding, and
decoding returns it in just those places. A model's rotations suit the same sensor with a mark, so you
needn't train again:

```stet
import lab/handmotion { Model, Sensor }

fn encode_with_gaps(trained: Model) -> List<u8> {
  sensor = Sensor(3, 0, 4095, mark: -1)
  model = Model.from_rotations(sensor, trained.rotations) else panic("it's for another sensor")
  handmotion.encode(model, [-1, 10, 20, 5, -1, -1])
}
```

A decoded recording or saved model tells its mark as `model.sensor.mark`. Versions from before there
were marks refuse both as an unknown format, even if nothing is missing.

A mark adds 5 bytes to a recording. A gap, which is a run of frames that one joint misses, usually takes
1 to 3 bytes to list. Its readings are still coded, as stand-ins on a straight line across it, which you
never see. The demo's ten minutes grow by this much, with the same kind of gaps in training:

| What's missing | 25 frames a second | 100 frames a second |
|-|-:|-:|
| 1 reading in 1,000 | 0.4% | 0.9% |
| 1 reading in 100 | 3.8% | 3.1% |
| The last 5 whole frames of every 500 | 0.7% | 1.0% |
| One joint for the last 200 frames of every 1,000 | 3.0% | 0.6% |
| One joint, throughout | -3.9% | -3.9% |

If a joint is out for good, train again, since rotations that expect it can cost 14% more.

With 1 reading in 5 missing at random, training still finds the shared motions at 25 frames a second. At
100 it finds few of them, so train on a recording with fewer gaps. With 1 in 2 missing, it found none at
either rate. For four of the demo's hands, each trained on one minute, the rotations save this much of
ten minutes:

| Missing in training | Missing in the ten minutes | 25 frames a second | 100 frames a second |
|-|-|-:|-:|
| Nothing | Nothing | 20% to 24% | 5.8% to 7.5% |
| 1 reading in 5 | Nothing | 20% to 23% | 0.2% to 3.5% |
| Nothing | 1 reading in 5 | 10% to 12% | 1.6% to 2.3% |
| 1 reading in 5 | 1 reading in 5 | 10% to 12% | 0.0% to 1.0% |

### Glitches that aren't marked

If your sensor drops out to a number, declare that number as the mark. Otherwise each glitch is coded as
a real leap, which undoes the rotations. A model that was trained without glitches spreads each one over
many channels, and does worse than no rotations. One that's trained with them learns little or nothing.

Here 1 reading in 1,000 of the demo's glove drops to 0. These are the bytes for ten minutes, against no
rotations, for four hands that were each trained on one minute:

| 0 is | Trained | 25 frames a second | 100 frames a second |
|-|-|-|-|
| A reading | Without glitches | 10% more | 23% to 32% more |
| A reading | With them | 1% to 2% more | The same, as it finds no rotations |
| The mark | Either way | 20% to 24% fewer | 5% to 7% fewer |

So `Sensor(24, 1, 4095, mark: 0)` cures both. Every reading comes back exactly, with or without it.

## The limit on decoding

One byte can stand for 64 readings, so a small file can need a lot of memory. `decode` therefore has a
limit on its readings, which are frames times channels, missing or not. The usual one, `usual_limit`, is
268,435,456, or 31 hours of 24 joints at 100 frames a second. To give another, pass any count from 0 up:

```stet
import lab/handmotion { Damaged, TooLarge }

fn report(encoded: [u8]) -> Text {
  recording = handmotion.decode(encoded, limit: 500_000_000) catch problem {
    return match problem {
      TooLarge(refusal) => "skipped: {refusal.readings} readings are over {refusal.limit}"
      Damaged(damage) => "bad: {damage}"
    }
  }

  "{recording.readings.size} readings"
}
```

A limit allows 4 bytes for each reading, and under 5 MB of working space, beside the encoded bytes
themselves. That's 1 GiB for the usual limit, and 2 GB for the one above. A recording only takes room
for the readings that it says it has, and none if it's too large. Give no limit that you lack the memory
for, since running out stops the whole program. Training and encoding have no limit.

## Moving a recording to another model

`move` decodes a recording, and encodes it with a new model, even if the result is larger. That model may
have other rotations, another range, and another mark or none. Each missing reading becomes the new
sensor's mark, and every other one keeps its number.

```stet
import lab/handmotion { Model, Sensor }

fn main() {
  early = Model.untrained(Sensor(3, 0, 4095, mark: -1))
  encoded = handmotion.encode(early, [-1, 10, 20, 5, -1, -1])

  shared_model = Model.untrained(Sensor(3, -100, 5000, mark: -9999))
  moved = handmotion.move(encoded, shared_model)
  Console.print("{handmotion.decode(moved).readings}")  // [-9999, 10, 20, 5, -9999, -9999]
}
```

It refuses these, in this order:

1. Whatever `decode` refuses under the same limit, which is `usual_limit` unless you give one.
2. A model with another number of channels, as `DifferentChannels { recording, model }`.
3. The first reading that doesn't fit, for either of these reasons:
   - It's missing, and the new sensor has no mark, as `MissingReading { frame, channel }`.
   - It's real, and outside the new range, as `:out_of_range(frame, channel)`. That includes one that
     equals the new mark, which would come back as missing.

A move takes 4 bytes for each reading, or 8 if the new sensor has a mark. It also holds the old bytes and
the new ones, and about 10 MB of working space. The limit only counts readings, so at the usual one,
allow 1 GiB or 2 GiB beside those bytes. The demo's glove measures as follows, with both sets of bytes:

| Recording | To a sensor with no mark | To one with a mark |
|-|-:|-:|
| An hour, at 100 frames a second | 48 MB | 82 MB |
| 31 hours, which is the usual limit | 1.3 GB | 2.4 GB |

## The demo

    stet build demo/main.stet -o tmp/demo && tmp/demo
    stet build demo/benchmark.stet -o tmp/benchmark && tmp/benchmark

Both use a simulated 12-bit glove with 24 joints. We had no real recordings. The demo trains on one
minute, and codes ten new ones. In bits a reading, of which the glove's noise alone needs about 2.7:

| Frames a second | Raw | Prediction alone | With rotations |
|-:|-:|-:|-:|
| 25 | 12 | 4.96 | 3.84 |
| 100 | 12 | 3.70 | 3.49 |

## Speed

Where a frame is sure to fit in 16 bits through all of a model's rotations, the code in codec/narrow/
does the work. Anything else takes the slower 32-bit code in codec/wide/. Both give the same models,
bytes and readings. Training, and a long recording in 16 bits, use several cores, and `STET_CORES`
limits how many.

That depends on the model as well as the sensor. With 24 joints of 12 bits, any 125 rotations fit. More
may, if few enough of them follow one another through shared joints, and trained models stop fitting at
about 200 to 250. Four hands of the demo's glove, trained on five minutes at 25 frames a second, gave these:

| Shared motions | Rotations | Code | Encode an hour | Decode it |
|-|-:|-:|-:|-:|
| Four, as in the demo | 125 to 151 | 16-bit | 1 ms | 0.8 ms |
| Eight, over the same range | 238 to 250 | 32-bit | 12 ms | 5 ms |

For eight, demo/glove.stet had `motions = 8`, and weights of 354 in place of 500. One of the four hands
missed the 16-bit code with six motions, and three did with seven. At 100 frames a second, training kept
far fewer rotations, and every model fitted, with up to ten motions.

The benchmark times a lab's archive of eight wearers at 100 frames a second. On four shared cores of
an x86-64 server with AVX-512, it takes about 2.6 s in all, and 3.8 s with only AVX2:

| For each wearer | Time |
|-|-:|
| Train on five minutes | 16 ms |
| Encode an hour, which is 8.6 million readings | 11 ms |
| Decode that hour | 8 ms |
| Encode 300 trials of 3 to 10 seconds | 13 ms |
| Decode those trials | 7 ms |

To decode in parts, one core skims ahead of the others. With only one, the hour takes about 23 ms.

With 1 reading in 100 missing, the hour takes up to 1.5 times as long to decode. With a mark, training and
encoding work on a copy of the readings, and encoding the hour takes 3 to 5 times as long.

## What's proved

These hold for the real `train`, `encode`, `decode` and `move`, in both the 16-bit and the 32-bit code, and
on any number of cores. The main claims are in handmotion.stet. They rest on codec/exact/, which defines
the format with unlimited integers and never runs.

- **Every reading returns exactly.** With any model, decoding what was encoded gives back that model and
  those readings, with gaps just where they were marked. If the limit has no room for them, the recording
  is refused as too large, with its true number of readings.
- **No overflow changes a result.** Whatever the readings, the mark and the gaps, the encoded bytes are
  those that unlimited integers give. So are the sizes that training goes by. That nothing overflows at
  all along the way is only tested.
- **Each rotation pays when it's added.** It makes the encoded training recording smaller than it was with
  just the rotations before it, counting its own three bytes. It may stop paying once later ones are
  added, and a model may make other recordings larger.
- **Bad input is refused.** `train` and `encode` refuse readings just when one is neither in range nor
  the mark, or the last frame is incomplete. `Sensor` refuses just what's outside the limits above, or
  has a mark in its range. `decode` refuses any bytes whose checksum is wrong.
- **A mark changes the format's name.** The bytes start with "HMT1" just when the sensor has no mark.
  That's the only start that earlier versions accept, which was checked by hand.
- **A forgery can't give impossible readings.** Bytes that were changed and given the right checksum may
  decode. But they only give whole frames, with each reading in the range of the sensor that they declare,
  or its mark. If the 16-bit decoder accepts them, the 32-bit one gives the same readings.
- **Decoding keeps to its limit on readings, whatever the bytes.** It never returns more than the limit, or
  more than 64 for each byte. It refuses a recording that's over the limit before decoding any frame.
  That refusal gives your limit and a number above it, and never hides a wrong checksum.
- **A move gives what encoding would.** Whatever the bytes, it refuses just the three things listed under
  "Moving a recording", in that order. It names the first reading that doesn't fit, with a reason that's
  true of that reading. Otherwise it returns what `encode` gives for the decoded readings, with the new
  mark in each gap. The gaps stay in the same places, and every other reading keeps its number. Moving
  what `encode` wrote to its own model gives the same bytes.
- **No call panics, and `train`, `encode`, `decode` and `move` always end,** whatever their input. But your
  own code panics if it gives impossible fields to a record, such as a `Sensor { … }` or a `Rotation { … }`.

Nothing is proved about how much time or memory a call takes. A hand-made file of 4 MB, within the usual
limit, took nearly two minutes to decode.

The proofs stop at the source code. They assume that memory doesn't run out, that the claims of Stet's
standard library are true, and that parallel work gives a plain loop's result.

## What's only tested

- Nothing overflows, even where it couldn't change a result. The proofs would allow it in a value that
  wraps and then wraps back, in the padding after the last frame, and in 16-bit work that's thrown away
  and done again in 32 bits. test/no_wrapping.sh runs extreme recordings through a build that would panic
  there, and slow/no_wrapping.sh runs many more.
- codec/exact/ is the format that codec/format.stet describes. It shares a sensor's center, the sines,
  the table of predictors and the reading of a row's header with the real code. The tests compare both
  with recordings worked by hand, and with a plain decoder that shares nothing.
- An optimized build, with its vector instructions and threads, gives the first version's answers. That's
  also the test that, with no mark, models and bytes are as they were before there were marks.
- What a mark and its gaps cost, which test/gap_costs.sh checks on the demo's glove, and that a mark
  leaves the cap on rotations alone. The time that gaps take was only measured by hand.
- Training finds shared motions, and the format compresses them well. A model with no rotations would
  satisfy every proof.
- Training chooses the same model in either width and on any number of cores. Only the sizes that it
  goes by are proved to be the same.
- The 16-bit decoder accepts a glove's recordings. The proofs would let the 16-bit code leave all its
  work to the 32-bit code, which would only be slower.
- How much memory decoding takes, with or without gaps, and that a recording that's too large gets none
  for its readings. If the 16-bit decoder gives up, its memory is freed before the 32-bit one starts,
  which was only measured by hand.
- That a move takes no more memory than decoding and encoding do. Its figures above were measured by hand.
- The usual limit, which other damage is reported before too large, and that a limit doesn't change the
  answer to a forgery within it. test/large_recordings.sh decodes 1 GiB in each width.
- The checksum notices damage. It's a CRC-32, which doesn't stop a deliberate change.
- Only training uses floats.
- A program that uses the package can be released. test/release.sh releases one that trains, and
  slow/releases.sh releases each example above, as a new project.
