#!/bin/sh
set -e

# The largest recording that this decodes or moves takes 1 GiB.
stet build tests/programs/large.stet -o tmp/large
tmp/large >tmp/large.txt
diff - tmp/large.txt <<'END'
a still week, 24000047 bytes: the recording is too large: its count of readings is 1536000000, and the limit is 268435456
nonsense, 24000047 bytes: the recording is too large: its count of readings is 1536000000, and the limit is 268435456
nonsense with the old checksum, 24000047 bytes: the recording is damaged or incomplete
the usual limit, 4194359 bytes: 268435456 readings of 2048
one more frame, 4194391 bytes: the recording is too large: its count of readings is 268435488, and the limit is 268435456
one more frame, with room for it, 4194391 bytes: 268435488 readings of 2048
the usual limit in 32 bits, 4194359 bytes: 268435456 readings of 524288
every other frame missing, with too little room, 4455054 bytes: the recording is too large: its count of readings is 8640000, and the limit is 8639999
the usual limit, moved, 4194359 bytes: 268435456 readings of 2048
one more frame, moved with room for it, 4194391 bytes: 268435488 readings of 2048
one more frame, not moved: the recording is too large: its count of readings is 268435488, and the limit is 268435456
END
