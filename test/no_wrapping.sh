#!/bin/sh
set -e

# The proofs show that each answer is exact, which would allow a sum that wraps and then wraps back.
# This builds a copy whose rotations and predictions panic wherever they would wrap.
copy=$(mktemp -d)
trap 'rm -rf "$copy"' EXIT
mkdir "$copy/tests"
cp -R package.stet handmotion.stet codec "$copy"
cp tests/extremes.stet "$copy/tests"
for name in lifting prediction narrow/rotations narrow/planning narrow/restoring; do
  sed -E 's/(\+|-|\*|<<)%/\1/g' "codec/$name.stet" >"$copy/codec/$name.stet"
done

cd "$copy"
stet build tests/extremes.stet -o extremes
./extremes
