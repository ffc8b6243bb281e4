#!/bin/sh
# Runs the built program, $PROGRAM, through a pipe.
set -eu

"$PROGRAM" --seed 7 > first
"$PROGRAM" --seed 7 > second
cmp first second

"$PROGRAM" --seed 18446744073709551615 > largest
grep -q '^Top Hen: .* (seed 18446744073709551615)$' largest

"$PROGRAM" --help | grep -q -- --seed

# Endless advice doesn't keep the sun up.
yes 'Una 9' | "$PROGRAM" --seed 7 --step > heckled
grep -q '^Top Hen: ' heckled
