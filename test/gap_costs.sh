#!/bin/sh
set -e

# There are nine cases at each of two frame rates.
stet build tests/programs/gap_costs.stet -o tmp/gap_costs
tmp/gap_costs >tmp/gap_costs.txt
cat tmp/gap_costs.txt
test "$(grep -c 'small enough$' tmp/gap_costs.txt)" = 18
