#!/bin/sh
# Runs the built program, $PROGRAM, on the finest lattice allowed, and checks its exit codes.
set -eu
trainer="$(dirname "$0")/../examples/trainer.json"
elevator="$(dirname "$0")/../examples/elevator.json"

neutral_point() { sed -n 's/^Neutral point: x = \(.*\) mm$/\1/p' "$1"; }

"$PROGRAM" "$trainer" > usual
sed 's/"root_chord"/"strips": 264, "rows": 10, &/' "$trainer" > finest.json
"$PROGRAM" finest.json > finest
[ "$(grep -c ' 2640 + 2640$' finest)" = 2 ]

# The usual lattice is within half a millimeter of the finest.
awk -v a="$(neutral_point usual)" -v b="$(neutral_point finest)" \
  'BEGIN { exit !(a > 0 && a - b < 0.5 && b - a < 0.5) }'

# A cruise speed has the lattice solved twice, which is the most that a design can ask for.
sed 's/"root_chord"/"strips": 264, "rows": 10, &/' "$elevator" > hinged.json
"$PROGRAM" hinged.json > hinged
[ "$(grep -c '^To cruise at 7.00 m/s, set the stabilizer at ' hinged)" = 2 ]

code=0
"$PROGRAM" missing.json > out 2> err || code=$?
[ "$code" = 2 ]
[ ! -s out ]
grep -q 'no such file' err

code=0
"$PROGRAM" "$trainer" > /dev/full 2> err || code=$?
[ "$code" = 3 ]
