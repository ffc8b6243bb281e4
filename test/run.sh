#!/bin/sh
# Runs the built program, $PROGRAM, through a pipe.
set -eu

"$PROGRAM" --seed 7 > first
"$PROGRAM" --seed 7 > second
cmp first second

"$PROGRAM" --seed 18446744073709551615 > largest
grep -q '^Top Hen: .* (seed 18446744073709551615)$' largest

"$PROGRAM" --help | grep -q -- --seed

# Endless advice doesn't keep the sun up.
yes 'Una 9' | "$PROGRAM" --seed 7 --step > heckled
grep -q '^Top Hen: ' heckled

# The longest game, with endless advice. Each card skips the shouts, until a letter picks a hen.
"$PROGRAM" --help | grep -q -- --coach
yes "$(printf '%s\n9\n' a b c d e f g h i j k l m n o p q r s t u v w z)" |
  "$PROGRAM" --seed 18446744073709551611 --coach 9 --step > coached
test "$(grep -c '^Top Hen: ' coached)" = 9
tail -n 2 coached | grep -q '^ *3  '

# Whatever a huge line holds, it's one shout, and reading it takes time in proportion to its size.
for filler in '\000' u ' ' 9 '\r' '\377'; do
  { printf Una; head -c 32000000 /dev/zero | tr '\000' "$filler"; printf ' 9'; } |
    timeout 10 "$PROGRAM" --seed 7 --step > flooded
  test "$(grep -c -e 'The hens look blank' -e 'yells the crowd' flooded)" = 1
done

# A missed semicolon is noticed however far along the line it is.
{ printf Una; yes ', dow né' | head -n 3200000 | tr -d '\n'; printf ' down, Hetty 1'; } |
  timeout 10 "$PROGRAM" --seed 7 --step > flooded
test "$(grep -c 'The hens look blank' flooded)" = 1

# A huge line of semicolons gets one answer too, whether its parts are blank or are too many.
{ printf u9; head -c 32000000 /dev/zero | tr '\000' ';'; printf h1; } |
  timeout 10 "$PROGRAM" --seed 7 --step > flooded
test "$(grep -c '"Una 9! Hetty 1!" yells the crowd' flooded)" = 1
yes u9 | head -c 32000001 | tr '\n' ';' | timeout 10 "$PROGRAM" --seed 7 --step > flooded
test "$(grep -c 'The hens look blank' flooded)" = 1
