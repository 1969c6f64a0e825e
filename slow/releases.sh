#!/bin/sh
set -e

# Releases each of README.md's examples, and then a program that makes every call in its table. What
# a release proves depends on what the program calls, so each gets a project of its own. This takes
# minutes. Run it from the top folder.

# Prints the example with that number, and then any line that it needs to be a program.
readme_example() {
  awk -v wanted="$1" '/^```/ { inside = /stet/ && ++count == wanted; next } inside' README.md
  if [ -n "$2" ]; then printf '\n%s\n' "$2"; fi
}

if [ "$(grep -c '^```stet' README.md)" != 4 ]; then
  echo "this script needs a line for each of README.md's examples" >&2
  exit 1
fi

readme_example 1 | tests/programs/release_and_run.sh '2459 bytes, exact: true'

readme_example 2 'fn main() {
  encoded = encode_with_gaps(Model.untrained(Sensor(3, 0, 4095)))
  Console.print("{encoded.is_empty()}")
}' | tests/programs/release_and_run.sh false

readme_example 3 'fn main() { Console.print(report("RIFF and more")) }' |
  tests/programs/release_and_run.sh "bad: this isn't a hand motion recording in a known format"

readme_example 4 | tests/programs/release_and_run.sh '[-9999, 10, 20, 5, -9999, -9999]'

tests/programs/release_and_run.sh '[1, -1, 3]' <<'END'
import lab/handmotion { Model, Sensor }

fn main() {
  sensor = Sensor(3, 1, 4095, mark: 0)
  trained = handmotion.train(sensor, [1, 0, 3])
  encoded = handmotion.encode(Model.untrained(sensor), [1, 0, 3])
  model = Model.from_rotations(Sensor(3, 0, 4095, mark: -1), trained.rotations)
    else panic("it's for another sensor")
  moved = handmotion.move(encoded, model, limit: 3)
  Console.print("{handmotion.decode(moved, limit: 3).readings}")
}
END
