# Reviews

## 2027-01-08, at 16877ff

One bug, in releasing a program that imports the package. No wrong answer, lost reading or panic was found.

### Bug: a program that calls `train` can't be released

- **Input.** Run `stet new app tool`, and in it `stet add PATH/TO/THIS/FOLDER lab/handmotion`. Replace what's in
  src/ and test/ with README.md's first example, as src/main.stet. Run `stet release`.
- **Right answer.** It writes out/main. SPEC.md asks for a package that other programs import, and this is
  README.md's own example, with no claims of its own.
- **What it did.** After about two minutes, it built nothing:

      deps/lab.handmotion/codec/wide/tracks.stet:38: not proved: no proof was found of what it needs from `Search.try_strongest`. …
      release: FAILED: the claim at deps/lab.handmotion/codec/wide/tracks.stet:38 isn't proved.

It's the same with `--fresh`, with this project's proofs/found/ copied in, and for a program that only calls
`train(Sensor(3, 0, 4095), [1, 2, 3])`. Programs that only encode, decode or move do release. `stet build`
and `stet run` work, and `stet prove deps` proves all 604 claims. Stet says that the gap may be its own.

### For the owner to decide

These are gaps that README.md, NOTES.md or a claim leaves, and that could hurt a user. Sizes are for ten
minutes of the demo's glove at 100 frames a second, with four different hands, unless the line says otherwise.

1. **The limit doesn't bound time.** A 4.2 MB file within the usual limit took 110 s to decode. It was made
   by hand: `Sensor(2, 0, 0)`, 2,404 rotations and 2^27 still frames. That matters if strangers can send files.
2. **One real 0 stops a move to a sensor whose mark is 0,** which is the open question in NOTES.md. Refusing
   is the safe choice. But a missing reading gets the same message. Moving (5, 6), (0, 7) from
   `Sensor(2, 1, 4095, mark: 0)` to `Sensor(2, 0, 4095)` says that frame 1, channel 0 "is outside the sensor's
   range", though 0 is inside it. What's lacking is a mark.
3. **Many short gaps cost more than the readings would.** With every other frame missing, 0.62 MB becomes
   1.28 MB. README.md's table stops at 1 reading in 100.
4. **Training can learn little with 1 reading in 5 missing,** where README.md says that it still found the
   shared motions. That held at 25 frames a second. At 100, `Hand(2)` got 6 rotations that saved 0.5%,
   against 7.5% when trained with no gaps.
5. **Unmarked glitches make a trained model worse than none.** With 1 reading in 1,000 dropping to 0, and 0
   not the mark, a model trained without glitches gave 23% to 33% more bytes than no rotations did.
6. **A wide declared range costs compression, through the cap on rotations.** Declaring 20 bits for the same
   12-bit simulated readings cost 10% with 64 channels, 30% with 128 and 42% with 255.
7. **Training on many channels is slow.** A simulated hour of 255 channels took 155 s, and a minute of them
   3 s. An hour of 24 takes 0.2 s.

### What was tried

- 22,000 generated recordings: 1 to 255 channels, ranges of 1 to 2^20 values at both ends of 32 bits, marks
  beside the range and far from it, any gaps, and sizes at the edges of blocks and parts. Each came back
  exactly, and the smaller ones matched the plain decoder. Each was moved to its own model and to another,
  and checked against swapping the marks by hand. Each was also forged six times, with the right checksum.
  20,000 of them gave the same answers on one core and without AVX-512.
- 2.2 billion readings in 3.5 GB, which came back exactly. Bytes that were empty, cut short, extended or two
  recordings joined, which were refused. Sixteen jobs at once, which gave the same bytes as one at a time.
- Training on identical, mirrored and noisy channels, and on ten hours. Shifting the range, widening it past
  16 bits or adding a mark left the rotations as they were. Dropping any one rotation from a finished model
  saved at most 21 bytes.
- The memory of single moves and decodes, with and without gaps, which was as README.md says. A process that
  moved 100 recordings of up to an hour peaked about 55 MB above one move of the largest.
- README.md's four examples in a separate project, and editing a model's fields from there, which is refused.
