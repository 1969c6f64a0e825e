#!/bin/sh
set -e

# Makes its input the whole of a new project that has added the package, releases that, and checks
# that the program prints $1. Run it from the top folder.
#
# A program's release proves part of the package again, and can fail when every proof in this
# project passes. Only a new project shows that.
package=$PWD
work=$(mktemp -d)
trap 'rm -rf "$work"' EXIT
cat >"$work/main.stet"

cd "$work"
stet new app tool empty >/dev/null
mv main.stet app/src/main.stet
cd app
stet add "$package" lab/handmotion >/dev/null
stet release
out/main >printed
echo "$1" | diff - printed
