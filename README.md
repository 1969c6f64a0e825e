# handmotion

This Stet package makes recordings of finger joint angles smaller, and gives every reading back exactly.
Most grasps mix only a few motions, so it learns rotations between pairs of joints that gather those
motions into a few channels. It then predicts each channel over time, and stores only the errors. On a
simulated 12-bit glove, a reading takes under 4 bits.

## Train, encode and decode

Make a project, and add the package to it:

```sh
stet new app tool empty
cd app
stet add PATH/TO/THIS/FOLDER lab/handmotion
```

Put this program in src/main.stet:

```stet
import lab/handmotion { Sensor }

fn main() {
  // Three joints that read from 0 to 4095. Readings are one flat list, a frame at a time.
  sensor = Sensor(3, 0, 4095)
  var readings = List<i32>()
  for frame in 0..1000 {
    curl = i32(frame * frame % 2000)
    readings.extend([curl, 2 * curl, 4095 - curl])
  }

  model = handmotion.train(sensor, readings)
  encoded = handmotion.encode(model, readings)
  decoded = handmotion.decode(encoded)
  Console.print("{encoded.size} bytes, exact: {decoded.readings == readings}")
}
```

Run it with `stet run src/main.stet`. It prints:

```text
2459 bytes, exact: true
```

A `Sensor` says how many joints there are, which are also called channels, and the one range that they
all share. `train` learns a `Model` from a recording, and a minute of varied grasps was enough in the
demo. That model can `encode` any recording from the same sensor. The bytes hold the model and a checksum,
so `decode` needs nothing else. To save a model, encode no readings with it, and later take
`decode(saved).model`.

| Call | What it does | It fails with |
|-|-|-|
| `Sensor(channels, low, high)` | Declares 1 to 255 channels, and a range of up to 2^20 values anywhere in 32 bits | `InvalidSensor` |
| `Sensor(channels, low, high, mark)` | Also declares a number that means "missing" | `InvalidSensor` |
| `train(sensor, readings)` | Learns a `Model`, whose `sensor` and `rotations` you can read | `InvalidReadings` |
| `Model.untrained(sensor)` | Makes a model with no rotations | |
| `Model.from_rotations(sensor, rotations)` | Makes a model, or returns none if they don't suit the sensor | |
| `encode(model, readings)` | Returns the bytes | `InvalidReadings` |
| `decode(bytes)`, `decode(bytes, limit)` | Returns the `readings` and their `model` | `Damaged`, `TooLarge` |
| `move(bytes, model)`, `move(bytes, model, limit)` | Returns a recording encoded with another model | `Damaged`, `TooLarge`, `DifferentChannels`, `MissingReading`, `InvalidReadings` |

Your program's `stet release` proves part of the package again, which takes a minute or so the first time.

### Missing readings

A sensor may declare one `mark`, which is any 32-bit number outside its range. Any reading may then be
the mark, and decoding returns it in just those places. A run of frames that one joint misses is called
a gap. A model's rotations suit the same sensor with a mark, so you needn't train again:

```stet
import lab/handmotion { Model, Sensor }

fn encode_with_gaps(trained: Model) -> List<u8> {
  sensor = Sensor(3, 0, 4095, mark: -1)
  model = Model.from_rotations(sensor, trained.rotations) else panic("it's for another sensor")
  handmotion.encode(model, [-1, 10, 20, 5, -1, -1])
}
```

If your sensor drops out to a number, declare that number as the mark, as in
`Sensor(24, 1, 4095, mark: 0)`. Otherwise each glitch is coded as a real leap, and a trained model can do
worse than none. Train on a recording with few gaps, and train again if a joint is out for good.

### The limit on decoding

One byte can stand for 64 readings, so a small file can need a lot of memory. `decode` therefore refuses
a recording whose frames times channels are over a limit. The usual one, `usual_limit`, is 268,435,456
readings, or 31 hours of 24 joints at 100 frames a second. You can pass any other from 0 up:

```stet
import lab/handmotion { Damaged, TooLarge }

fn report(encoded: [u8]) -> Text {
  recording = handmotion.decode(encoded, limit: 500_000_000) catch problem {
    return match problem {
      TooLarge(refusal) => "skipped: {refusal.readings} readings are over {refusal.limit}"
      Damaged(damage) => "bad: {damage}"
    }
  }

  "{recording.readings.size} readings"
}
```

Decoding takes 4 bytes for each reading, missing or not, and under 5 MB of working space. That's 1 GiB at
the usual limit, beside the encoded bytes. Give no limit that you lack the memory for, since running out
stops the whole program. Training and encoding have no limit.

### Moving a recording to another model

`move` decodes a recording and encodes it with a new model, even if the result is larger. That model may
have other rotations, another range, and another mark or none. Each missing reading becomes the new mark,
and every other one keeps its number.

```stet
import lab/handmotion { Model, Sensor }

fn main() {
  early = Model.untrained(Sensor(3, 0, 4095, mark: -1))
  encoded = handmotion.encode(early, [-1, 10, 20, 5, -1, -1])

  shared_model = Model.untrained(Sensor(3, -100, 5000, mark: -9999))
  moved = handmotion.move(encoded, shared_model)
  Console.print("{handmotion.decode(moved).readings}")  // [-9999, 10, 20, 5, -9999, -9999]
}
```

It refuses these three things, in this order:

1. It refuses whatever `decode` does under the same limit.
2. It refuses a model with another number of channels, as `DifferentChannels { recording, model }`.
3. It refuses the first reading that doesn't fit. A missing one, where the new sensor has no mark, is a
   `MissingReading { frame, channel }`. A real one that's outside the new range is
   `:out_of_range(frame, channel)`, even if it equals the new mark.

A move takes 4 bytes for each reading, or 8 if the new sensor has a mark. It also holds the old bytes, the
new ones, and about 10 MB of working space.

## Limits

- Short trials gain little and may grow, since each holds its model. At 25 frames a second, the rotations
  saved 3% to 7% of 300 trials of 3 to 10 seconds, and made one of them 32% larger.
- With every other frame missing, a recording doubles in size.
- Rotations don't help a glove of 8 or 9 bits. They saved at most 0.4%.
- Training on 255 channels is slow. An hour of them took 155 s, where an hour of 24 took 0.2 s.
- A program that says `must not panic` can't be released with the package, even if it only decodes.
- The limit on decoding doesn't bound its time. A hand-made file of 4 MB took nearly two minutes.

## What's proved

These hold in both the 16-bit and the 32-bit code, and on any number of cores. You can read the main
claims in handmotion.stet.

- **Every reading returns exactly.** With any model, decoding what was encoded gives back that model and
  those readings, with gaps just where they were marked. If the limit has no room for them, the recording
  is refused as too large, with its true number of readings.
- **No overflow changes a result.** The encoded bytes, and the sizes that training goes by, are those that
  unlimited integers give.
- **Each rotation pays when it's added.** It makes the encoded training recording smaller, counting its
  own three bytes. It may stop paying once later ones are added.
- **Bad input is refused.** `train` and `encode` refuse readings just when one is neither in range nor
  the mark, or the last frame is incomplete. `Sensor` refuses just what the table above rules out, and a
  mark in its range. `decode` refuses any bytes whose checksum is wrong.
- **A mark changes the format's name.** The bytes start with "HMT1" just when the sensor has no mark.
- **A forgery can't give impossible readings.** Changed bytes with the right checksum may decode, but only
  to whole frames that fit the sensor which they declare. If the 16-bit decoder accepts them, the 32-bit
  one gives the same readings.
- **Decoding keeps to its limit, whatever the bytes.** It never returns more readings than the limit, or
  more than 64 for each byte. It refuses a recording as too large before decoding any frame, and only if
  its checksum is right.
- **A move gives what encoding would.** It refuses just the three things above, in that order, and its
  reason is true of the reading that it names. Otherwise the gaps stay in the same places, and every other
  reading keeps its number. Moving what `encode` wrote to its own model gives the same bytes.
- **No call panics, and `train`, `encode`, `decode` and `move` always end.** But your own code panics if
  it gives impossible fields to a record, such as a `Sensor { … }` or a `Rotation { … }`.

Nothing is proved about time or memory. The proofs stop at the source code, and assume that memory doesn't
run out, that the claims of Stet's standard library are true, and that parallel work gives a plain loop's
result.

## What's only tested

- Training finds shared motions, and recordings come out small, with or without gaps. A model with no
  rotations would satisfy every proof.
- Training chooses the same model in either width and on any number of cores, and only training uses
  floats. An optimized build gives the same answers as the package's first version.
- Nothing overflows, even in a value that wraps back or is thrown away, which the proofs would allow.
- The format that the proofs use is the one that codec/format.stet describes. It shares a sensor's center,
  the sines, the table of predictors and the reading of a row's header with the real code. So the tests
  use recordings worked by hand, and a plain decoder that shares nothing.
- The demo's recordings get the faster 16-bit code. The proofs would let it leave everything to the other.
- Decoding takes no more memory than this page says, and none for the readings of a recording that's too
  large. A move takes no more than decoding and encoding do.
- The usual limit and the cap on rotations are as documented, and a mark leaves that cap alone. Other
  damage is reported in the order that NOTES.md gives, and a limit doesn't change the answer to a forgery
  within it.
- The checksum notices damage. It's a CRC-32, which doesn't stop a deliberate change.
- A program that uses the package as these examples do can be released.

Three things were only checked by hand: the times and peaks of memory on this page, that a 16-bit decoder
which gives up frees its memory first, and that versions from before there were marks refuse any recording
or saved model that has one.

## Measurements

We had no real recordings, so these use a simulated 12-bit glove with 24 joints. The demo and the
benchmark print the main figures:

```sh
stet build demo/main.stet -o tmp/demo && tmp/demo
stet build demo/benchmark.stet -o tmp/benchmark && tmp/benchmark
```

### Size

Each model was trained on one minute, and coded ten new ones. A range of figures covers four different
hands. The glove's noise alone needs about 2.7 bits a reading.

| | 25 frames a second | 100 frames a second |
|-|-:|-:|
| **Bits a reading** | | |
| With prediction alone | 4.96 | 3.70 |
| With rotations too | 3.84 | 3.49 |
| **Growth from gaps, which training had too** | | |
| 1 reading in 1,000 | 0.4% | 0.9% |
| 1 reading in 100 | 3.8% | 3.1% |
| The last 5 frames of every 500 | 0.7% | 1.0% |
| One joint for 200 frames of every 1,000 | 3.0% | 0.6% |
| One joint, throughout | -3.9% | -3.9% |
| **What rotations save, if 1 reading in 5 is missing** | | |
| From neither recording | 20% to 24% | 5.8% to 7.5% |
| From the training minute | 20% to 23% | 0.2% to 3.5% |
| From the ten minutes | 10% to 12% | 1.6% to 2.3% |
| From both | 10% to 12% | 0.0% to 1.0% |
| **Bytes against no rotations, if 1 reading in 1,000 drops to 0** | | |
| Unmarked, and trained without glitches | 10% more | 23% to 32% more |
| Unmarked, and trained with them | 1% to 2% more | The same |
| With 0 as the mark | 20% to 24% fewer | 5% to 7% fewer |

A mark adds 5 bytes to a recording, and a gap usually takes 1 to 3 bytes to list. With half of its
readings missing, training found nothing. Rotations that expect a joint which is out for good can cost
14% more.

### Speed

These times are for 100 frames a second, on four shared cores of an x86-64 server with AVX-512. With only
AVX2, the benchmark takes about 1.5 times as long. `STET_CORES` limits how many cores are used, and with
one, the hour takes about 23 ms to decode.

| Job | Time |
|-|-:|
| Train on five minutes | 16 ms |
| Encode an hour, which is 8.6 million readings | 11 ms |
| Decode that hour | 8 ms |
| Encode 300 trials of 3 to 10 seconds | 13 ms |
| Decode those trials | 7 ms |

With a mark, the hour takes 3 to 5 times as long to encode. With 1 reading in 100 missing, it takes up to
1.5 times as long to decode. Moving it takes 48 MB, or 82 MB to a sensor with a mark. At the usual limit,
those figures are 1.3 GB and 2.4 GB.

The 16-bit code runs only if a frame is sure to fit in 16 bits through all of a model's rotations. With 24
joints of 12 bits, any 125 rotations fit, and trained models stop fitting at about 200 to 250. Hands with
eight shared motions in place of four got that many at 25 frames a second. The 32-bit code then took about
12 times as long to encode, and 6 times as long to decode.

## Where things are

Each part of the codec calls only those below it in this table, apart from in its proofs.

| Path | What's there |
|-|-|
| handmotion.stet | The calls, and what they promise |
| codec/training.stet, codec/moving.stet | The search for rotations, and the change from one sensor to another |
| codec/format.stet, codec/tracks.stet | A whole recording's bytes, or its size in training. These choose the width |
| codec/narrow/, codec/wide/ | The 16-bit and 32-bit code, which give the same answers |
| The rest of codec/ | What those share: sensors, models, gaps, rows, prediction and Rice codes |
| codec/exact/ | The format in unlimited integers, which the proofs compare the real code with |

demo/ has the simulated glove, and proofs/ has the proofs that Stet saved. tests/README.md says what tests/,
test/ and slow/ are for. NOTES.md has the rules that a change must keep.
