#!/bin/sh
set -e

# A program that trains can be released. slow/releases.sh tries others.
tests/programs/release_and_run.sh 0 <<'END'
import lab/handmotion { Sensor }

fn main() { Console.print("{handmotion.train(Sensor(3, 0, 4095), [1, 2, 3]).rotations.size}") }
END
