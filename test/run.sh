#!/bin/sh
# Runs the built program, $PROGRAM, through a pipe.
set -eu

"$PROGRAM" --seed 7 > first
"$PROGRAM" --seed 7 > second
cmp first second

"$PROGRAM" --seed 18446744073709551615 > largest
grep -q '^Top Hen: .* (seed 18446744073709551615)$' largest

"$PROGRAM" --help | grep -q -- --seed

# Endless advice doesn't keep the sun up.
yes 'Una 9' | "$PROGRAM" --seed 7 --step > heckled
grep -q '^Top Hen: ' heckled

# A huge line is one shout, and reading it takes time in proportion to its size.
head -c 64000000 /dev/zero | timeout 20 "$PROGRAM" --seed 7 --step > flooded
test "$(grep -c 'The hens look blank' flooded)" = 1
