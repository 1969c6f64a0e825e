#!/bin/sh
set -e

# Releases programs that use the package, which takes minutes. Run it from the top folder.

readme_example() {
  awk -v wanted="$1" '/^```/ { inside = /stet/ && ++count == wanted; next } inside' README.md
}

readme_example 1 | tests/release.sh '2459 bytes, exact: true'
