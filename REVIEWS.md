# Reviews

## 2027-01-08, at 16877ff

One bug, in releasing a program that imports the package. No wrong answer, lost reading or panic was found.

### Bug: a program that calls `train` can't be released

- **Input.** Run `stet new app tool`, and in it `stet add PATH/TO/THIS/FOLDER lab/handmotion`. Replace what's in
  src/ and test/ with README.md's first example, as src/main.stet. Run `stet release`.
- **Right answer.** It writes out/main. SPEC.md asks for a package that other programs import, and this is
  README.md's own example, with no claims of its own.
- **What it did.** After about two minutes, it built nothing:

      deps/lab.handmotion/codec/wide/tracks.stet:38: not proved: no proof was found of what it needs from `Search.try_strongest`. …
      release: FAILED: the claim at deps/lab.handmotion/codec/wide/tracks.stet:38 isn't proved.

It's the same with `--fresh`, with this project's proofs/found/ copied in, and for a program that only calls
`train(Sensor(3, 0, 4095), [1, 2, 3])`. Programs that only encode, decode or move do release. `stet build`
and `stet run` work, and `stet prove deps` proves all 604 claims. Stet says that the gap may be its own.

### For the owner to decide

These are gaps that README.md, NOTES.md or a claim leaves, and that could hurt a user. Sizes are for ten
minutes of the demo's glove at 100 frames a second, with four different hands, unless the line says otherwise.

1. **The limit doesn't bound time.** A 4.2 MB file within the usual limit took 110 s to decode. It was made
   by hand: `Sensor(2, 0, 0)`, 2,404 rotations and 2^27 still frames. That matters if strangers can send files.
2. **One real 0 stops a move to a sensor whose mark is 0,** which is the open question in NOTES.md. Refusing
   is the safe choice. But a missing reading gets the same message. Moving (5, 6), (0, 7) from
   `Sensor(2, 1, 4095, mark: 0)` to `Sensor(2, 0, 4095)` says that frame 1, channel 0 "is outside the sensor's
   range", though 0 is inside it. What's lacking is a mark.
3. **Many short gaps cost more than the readings would.** With every other frame missing, 0.62 MB becomes
   1.28 MB. README.md's table stops at 1 reading in 100.
4. **Training can learn little with 1 reading in 5 missing,** where README.md says that it still found the
   shared motions. That held at 25 frames a second. At 100, `Hand(2)` got 6 rotations that saved 0.5%,
   against 7.5% when trained with no gaps.
5. **Unmarked glitches make a trained model worse than none.** With 1 reading in 1,000 dropping to 0, and 0
   not the mark, a model trained without glitches gave 23% to 33% more bytes than no rotations did.
6. **A wide declared range costs compression, through the cap on rotations.** Declaring 20 bits for the same
   12-bit simulated readings cost 10% with 64 channels, 30% with 128 and 42% with 255.
7. **Training on many channels is slow.** A simulated hour of 255 channels took 155 s, and a minute of them
   3 s. An hour of 24 takes 0.2 s.

### What was tried

- 22,000 generated recordings: 1 to 255 channels, ranges of 1 to 2^20 values at both ends of 32 bits, marks
  beside the range and far from it, any gaps, and sizes at the edges of blocks and parts. Each came back
  exactly, and the smaller ones matched the plain decoder. Each was moved to its own model and to another,
  and checked against swapping the marks by hand. Each was also forged six times, with the right checksum.
  20,000 of them gave the same answers on one core and without AVX-512.
- 2.2 billion readings in 3.5 GB, which came back exactly. Bytes that were empty, cut short, extended or two
  recordings joined, which were refused. Sixteen jobs at once, which gave the same bytes as one at a time.
- Training on identical, mirrored and noisy channels, and on ten hours. Shifting the range, widening it past
  16 bits or adding a mark left the rotations as they were. Dropping any one rotation from a finished model
  saved at most 21 bytes.
- The memory of single moves and decodes, with and without gaps, which was as README.md says. A process that
  moved 100 recordings of up to an hour peaked about 55 MB above one move of the largest.
- README.md's four examples in a separate project, and editing a model's fields from there, which is refused.

## 2027-01-08, at 1f233c4

This looked where the review above didn't, and found no new bug. That review's bug is still there: README.md's
first example fails `stet release` in a new project, with the same message. `stet release` passes in this
project itself, so it doesn't catch that either.

### For the owner to decide

Every reading came back exactly in these. They use the demo's glove, with two to four different hands.

1. **A trained model for 24 joints of 12 bits doesn't always get the 16-bit code,** though README.md gives that
   sensor as one that does. With 8 motions in demo/glove.stet, and weights of 354 in place of 500, training on
   five minutes at 25 frames a second gave 238 and 250 rotations. An hour then took 19 ms to encode and 11 ms
   to decode, against 2 ms and 1 ms for models that fit. Nothing tells a caller which code a model gets.
2. **Short trials gain little, since each holds the whole model.** At 25 frames a second, 300 trials of 3 to
   10 seconds shrank by 3% to 7% in all, where ten minutes shrink by about 22%. From 72 to 119 of them were
   larger than with no rotations, and one of 3 seconds was 32% larger. Moving an archive of trials to a trained
   model will grow some of them.
3. **Unmarked glitches in the training recording can stop it from learning.** The review above had them only
   in what was encoded. With 1 reading in 1,000 of a minute's training dropped to 0, there were no rotations at
   100 frames a second. At 25, the saving on clean recordings fell from 20–22% to 4–7%. A single frame of
   zeros cut it from 6–7% to 3–4% at 100 frames a second.
4. **Rotations don't help a coarse glove.** With the readings cut to 8 or 9 bits, training saved at most 0.4%,
   and at 100 frames a second it saved nothing with 10 bits. Rotations that were learned from the same hand at
   12 bits made the 8-bit recordings 20% to 29% larger.

### What was tried

- Overflow, in a copy that panics where it would wrap, as test/no_wrapping.sh makes. That test stops at 32
  channels, and at recordings too short to decode in parts. 580,000 recordings of 1 to 255 channels, about 1 in
  100 of them long enough for parts, had square waves, ramps, spikes and leaps at the edges of blocks. Most
  ranges nearly filled 16 bits, and many lay at an end of 32 bits. Nothing wrapped.
- Other builds. tests/fingerprint.stet gave its expected answers as JavaScript, as Wasm, and with `STET_CORES`
  at 2, 3, 7 and 64. A released program that only encodes and decodes returned 40,000 of those recordings exactly.
  Training, encoding and decoding in a `const` gave the same answers as at run time, and an embedded saved model
  loaded. ARM, Mac and Windows weren't tried, since their runtimes aren't installed.
- Calls inside `tasks.isolated`. Its limits on time and memory stopped hand-made slow and large files promptly,
  so a caller can bound the time that `decode`'s limit doesn't. After 300 calls were stopped part way through,
  decoding was still exact.
- Memory, on 20-bit noise, 255 channels, recordings that start still or start noisy, leaps in the last frames,
  and dense gaps, up to 264 million readings. Each decode and move was within README.md's figures, or 1 MB over
  the "about 10 MB" of a move.
- Every cut and every flipped bit of two recordings, one with gaps, which were all refused. The version at
  cef7da3, from before marks, refused marked recordings and a marked saved model, and read an unmarked one.
- Training at 10 to 1,000 frames a second, on known mixes of 1 to 23 motions, on held frames, on the same
  minute twice, with a joint that's pure noise, and on up to 255 identical channels.
