# handmotion

A lossless coder for recordings of finger joint angles, as a Stet package. SPEC.md describes it.
