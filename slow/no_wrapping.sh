#!/bin/sh
set -e

# Tries far more recordings, in an optimized build, which takes minutes. Run it from the top folder.
test/no_wrapping.sh long
