# Notes

## Open questions
None.

## Rules that must always hold
1. Every reading that I encode comes back exactly, even at the sensor's limits.
2. No intermediate value overflows while my readings are in the range that I declared.
3. A rotation is kept only if it saves more bytes on my training recording than it takes to describe.
4. A reading outside the declared range is refused, and never quietly changed.
5. A damaged recording is refused, and no bytes can crash the decoder if there's memory for my limit.
6. Decoding uses only integers, so a recording reads the same on every machine.
7. My models, bytes and readings don't depend on the number of cores, or on whether 16 bits were used.
8. Whatever the bytes, decoding never returns, or sets memory aside for, more readings than my limit,
   beyond a small working space.
9. Every recording that I encode comes back exactly under any limit that's at least its number of
   readings, and is refused as too large, with its true number, under any lower one.

## Other rules
- Under any limit, an unknown format, a wrong checksum, an impossible sensor or model, and more frames
  than the bytes could hold are refused as damage. Too large comes next, before the first values or any
  block are judged, so a recording that's too large may be damaged as well.
- A rotation is judged when it's chosen, against those before it, and not again. Its saving is in the
  training recording's real encoded bytes. So a few may no longer pay in the finished model.
- A sensor has at most 255 channels and 2^20 values, anywhere in the range of 32-bit readings. A larger
  one is refused when it's declared.
- The five bit tricks in the Rice codes that test/no_wrapping.sh lists aren't overflow.
- All channels share one declared range. Joints with different ranges declare one that covers them all.
- A model has only as many rotations as are sure not to overflow, and training stops there. For 24
  channels that's over 1,600 at 12 bits and over 300 at 20 bits. With 20 bits, it's 178 for 64
  channels, 89 for 128 and none for 255. The cap stays, even where it costs compression.
- Training is greedy, so its model is good but not the best. It suggests angles with floats, which
  can affect which model is chosen, and never how a recording decodes.
- A recording is encoded and decoded whole, in memory. Each block is predicted from the one before it,
  so decoding can't start in the middle.
- Readings that are pure noise come out a few percent larger than if they were packed.
- A recording may have no frames.
- Bytes that have the right checksum, but that `encode` wouldn't write, may still decode.
