# Notes

## Open questions
None.

## Rules that must always hold
1. Every reading that I encode comes back exactly, even at the sensor's limits. It comes back as missing
   just where I marked it missing, whatever the pattern of gaps.
2. No intermediate value overflows while my readings are in the range that I declared or are its mark,
   whatever the mark and the pattern of gaps.
3. A rotation is kept only if it saves more bytes on my training recording, gaps and all, than it takes
   to describe.
4. A reading outside the declared range that isn't the mark is refused, and never quietly changed.
5. A damaged recording is refused, and no bytes can crash the decoder if there's memory for my limit.
6. Decoding uses only integers, so a recording reads the same on every machine.
7. My models, bytes and readings don't depend on the number of cores, or on whether 16 bits were used.
8. Whatever the bytes, decoding never returns, or sets memory aside for, more readings than my limit,
   beyond a small working space. Missing readings count like any others.
9. Every recording that I encode comes back exactly under any limit that's at least its number of
   readings, and is refused as too large, with its true number, under any lower one.
10. With no mark declared, every model and every byte is as it was before there were marks.
11. A version from before there were marks refuses any recording or saved model that has one.
12. A move returns, byte for byte, what encoding its readings with the new model gives, with the new mark
    for each missing one. Every other reading keeps its number. A move never makes a real reading
    missing, or a missing one real.
13. Moving a recording to the model that it was encoded with gives the same bytes back.
14. A program that uses the package as README.md shows can be released.
15. A move's refusal names the first reading that doesn't fit, and its reason is true of that reading.

## Other rules
- Under any limit, an unknown format, a wrong checksum, an impossible sensor or model, and more frames
  or a longer list of gaps than the bytes could hold are refused as damage. Too large comes next, before
  the first values, any block or any gap are judged, so a recording that's too large may be damaged as well.
- A rotation is judged when it's chosen, against those before it, and not again. Its saving is in the
  training recording's real encoded bytes. So a few may no longer pay in the finished model.
- A sensor has at most 255 channels and 2^20 values, anywhere in the range of 32-bit readings. A larger
  one is refused when it's declared.
- A mark inside the range is refused after every other reason to refuse a sensor.
- The five bit tricks in the Rice codes that test/no_wrapping.sh lists aren't overflow.
- All channels share one declared range and one mark. Joints with different ranges declare a range that
  covers them all.
- A model has only as many rotations as are sure not to overflow, and training stops there. For 24
  channels that's over 1,600 at 12 bits and over 300 at 20 bits. With 20 bits, it's 178 for 64
  channels, 89 for 128 and none for 255. The cap stays, even where it costs compression.
- Training is greedy, so its model is good but not the best. It suggests angles with floats, which
  can affect which model is chosen, and never how a recording decodes.
- A recording is encoded and decoded whole, in memory. Each block is predicted from the one before it,
  so decoding can't start in the middle.
- Readings that are pure noise come out a few percent larger than if they were packed.
- A recording may have no frames.
- Bytes that have the right checksum, but that `encode` wouldn't write, may still decode. A move
  encodes their readings afresh, so rule 13 is only for bytes that `encode` wrote.
- A move decodes the whole recording before it looks at the new model. So any damage, even in the last
  block, is reported before a different number of channels.
