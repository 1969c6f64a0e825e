# Notes

## Open questions
None.

## Rules that must always hold
1. Every reading that I encode comes back exactly, even at the sensor's limits, and is missing just where
   I marked it missing. That holds under any limit that's at least the recording's number of readings.
   Under a lower one, the recording is refused as too large, with its true number.
2. No intermediate value overflows while my readings are in the range that I declared or are its mark,
   whatever the mark and the pattern of gaps. The five bit tricks in the Rice codes that
   test/no_wrapping.sh lists aren't overflow.
3. A rotation is kept only if, when it's chosen, it saves more of my training recording's encoded bytes,
   gaps and all, than it takes to describe.
4. A reading outside the declared range that isn't the mark is refused, and never quietly changed.
5. A damaged recording is refused. Whatever the bytes, decoding never returns, or sets memory aside for,
   more readings than my limit, missing ones included, beyond a small working space. If there's memory
   for that, it never crashes.
6. Decoding uses only integers, so a recording reads the same on every machine. My models, bytes and
   readings don't depend on the number of cores, or on whether 16 bits were used.
7. A move returns, byte for byte, what encoding its readings with the new model gives, with the new mark
   for each missing one and the same number for every other. So it never makes a real reading missing or
   a missing one real, and what `encode` wrote moves to its own model unchanged. If a reading doesn't
   fit, the refusal names the first one, with a reason that's true of it.
8. Every version reads a recording or saved model that has no mark. A version from before there were
   marks refuses any that has one.
9. A program that uses the package as README.md shows can be released.

## Other rules
- Under any limit, an unknown format, a wrong checksum, an impossible sensor or model, and more frames
  or a longer list of gaps than the bytes could hold are refused as damage. Too large comes next, before
  the first values, any block or any gap are judged, so a recording that's too large may be damaged as well.
- A mark inside the range is refused after every other reason to refuse a sensor.
- A model has only as many rotations as are sure not to overflow, and training stops there. For 24
  channels that's over 1,600 at 12 bits and over 300 at 20 bits. With 20 bits, it's 178 for 64
  channels, 89 for 128 and none for 255. The cap holds even where it costs compression.
- Training is greedy, so its model is good but not the best. It suggests angles with floats, which
  can affect which model is chosen, and never how a recording decodes.
- A recording is encoded and decoded whole, in memory. Each block is predicted from the one before it,
  so decoding can't start in the middle.
- Readings that are pure noise come out a few percent larger than if they were packed.
- If bytes that `encode` wouldn't write still decode, a move encodes their readings afresh. So they may
  change, even in a move to their own model.
