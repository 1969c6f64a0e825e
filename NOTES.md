# Notes

## Open questions
- **What is a rotation's saving measured against?** We take it to be the size of the training
  recording, in real encoded bytes, with the rotations that were chosen before it. A rotation isn't
  judged again once later ones have been built on it. So a few may no longer pay in the finished model:
  in 6 of 12 simulated lessons, 1 to 4 didn't. Dropping them saved at most 18 bytes, and usually made new
  recordings slightly larger. Finding them takes a whole encoding for each rotation.
- **Should `decode` take a limit on its readings?** The spec gives none, so it has none, and that leaves
  a hole in rule 5. A forgery of 200 MB can ask for 51 GB, as a real recording of a still hand would, and
  the program then stops for lack of memory. Today a caller can only limit the size of the bytes.
- **How wide may the declared range be?** The spec doesn't say. We allow any range of 32-bit readings
  with up to 2^20 values (a full turn in thousandths of a degree fits), on 1 to 255 channels. That is
  what 32-bit arithmetic can rotate without overflow. A wider one is refused when it's declared.
- **Do bit tricks count as overflow?** We take it that they don't. A few lines of the Rice codes are
  meant to wrap, such as where the byte 255 stands for place -1. test/no_wrapping.sh lists them.

## Rules that must always hold
1. Every reading that I encode comes back exactly, even at the sensor's limits.
2. No intermediate value overflows while my readings are in the range that I declared.
3. A rotation is kept only if it saves more bytes on my training recording than it takes to describe.
4. A reading outside the declared range is refused, and never quietly changed.
5. A damaged recording is refused, and no bytes can crash the decoder.
6. Decoding uses only integers, so a recording reads the same on every machine.
7. My models, bytes and readings don't depend on the number of cores, or on whether 16 bits were used.

## Other rules
- All channels share one declared range. Joints with different ranges declare one that covers them all.
- A model has only as many rotations as are sure not to overflow, and training stops there. For 24
  channels that's over 1,600 at 12 bits and over 300 at 20 bits. With 20 bits, it's 178 for 64
  channels, 89 for 128 and none for 255, which can be too few to compress them well.
- Training is greedy, so its model is good but not the best. It suggests angles with floats, which
  can affect which model is chosen, and never how a recording decodes.
- A recording is encoded and decoded whole, in memory. Each block is predicted from the one before it,
  so decoding can't start in the middle.
- Readings that are pure noise come out a few percent larger than if they were packed.
- A recording may have no frames.
- Bytes that have the right checksum, but that `encode` wouldn't write, may still decode.
