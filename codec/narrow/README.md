# The 16-bit code

These modules do the codec's work in 16 bits, which is enough for most sensors, and lets one
instruction handle 32 values. They give the same answers as the 32-bit code in codec/wide/, which takes
any model or recording that doesn't fit. A single row that's too wild goes to codec/row_format.stet or
codec/rice.stet.

| To | Start at | Which uses |
|-|-|-|
| Encode | encoder.stet | planning.stet and row_writer.stet |
| Decode | decoder.stet | row_reader.stet, restoring.stet and interleaving.stet |
| Measure sizes for training | tracks.stet | planning.stet |

Beneath those, vectors.stet says how values lie in the lanes, predictors.stet names the predictors, and
rotations.stet decides which models fit and applies them. Each file that says `part of` holds the
proofs of the module that it names, and never runs.
