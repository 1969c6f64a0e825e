#!/bin/sh
set -e

# These helpers take valid values for granted, so a program that imports the package can't call them.
mkdir -p tmp
for call in 'load_block(readings, edit block)' 'store_block(block, edit readings)'; do
  cat >tmp/misuse.stet <<END
import handmotion { Sensor }

fn main() {
  var readings = [i32.min_value()], block = [[i32.max_value(); 64]]
  Sensor(1, 0, 4095).$call
}
END
  if ! stet check tmp/misuse.stet 2>&1 | grep -q "error.*${call%%(*}.*internal"; then
    echo "an importer can call $call" >&2
    exit 1
  fi
done
