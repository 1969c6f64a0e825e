#!/bin/sh
set -e

# The proofs show that each answer is exact, which would allow a value that wraps and then wraps back
# or is thrown away. This builds a copy of the codec that panics wherever it would wrap.
copy=$(mktemp -d)
trap 'rm -rf "$copy"' EXIT
cp -R package.stet handmotion.stet codec demo tests "$copy"

# Only these lines are meant to wrap. They work on bits, and not on amounts.
cat >"$copy/checked.sed" <<'END'
# A residual's sign moves to its code's lowest bit, and back.
/u32\.wrap\(residual\) <<% 1/b
/u32\(0\) -% \(code & 1\)/b
# The byte 255 stands for a 1 bit at place -1.
/ones\[frame \+ 1\] -% ones\[frame\]/b
# These are masks.
/too_long <<%/b
/i16\.wrap\(1 << bit\)/b
s/(\+|-|\*|<<)%/\1/g
s/i16\.wrap\(/i16(/g
END

for file in codec/*.stet codec/narrow/*.stet codec/wide/*.stet; do
  sed -E -f "$copy/checked.sed" "$file" >"$copy/$file"
done

cd "$copy"
if [ "$1" = long ]; then
  stet build tests/programs/extremes.stet -o extremes
  ./extremes 200
else
  stet build tests/programs/extremes.stet --dev -o extremes
  ./extremes 15
fi
