#!/bin/sh
# Runs the built program, $PROGRAM, on a syllable of a thousand half forms, each with a nukta, and
# on a fraction of two thousand digits. Each takes well under a second. The limit is for slow
# machines.
set -eu

. "$(dirname "$0")/helpers.sh"

cat > font <<'END'
glyph half "h" width 300
glyph full "c" width 600
glyph vowel "i" width 260
mark reph "r"
mark nukta "n"
glyph one "1" width 500
glyph slash "/" width 300
glyph numr width 300
glyph dnom width 300
pass hook skip nukta
  hook: reorder reph half* full -> 2 3 1
pass vowel skip [nukta reph]
  vowel: reorder half* full vowel -> 3 1 2
pass fractions
  replace one -> numr before one* slash
  replace one -> dnom after slash one*
END

many 1000 r hn ci | timeout 5 "$PROGRAM" --why font > out
grep -q '^  *1  vowel  *0  0  *260  2003  *vowel$' out
grep -q '^  2003  reph  *300860  0  *0  1  *full#2002  *follows vowel$' out
test "$(grep -c 'inside the match of vowel$' out)" = 1000

# With no vowel, the rule reads to the end from each half form.
many 1000 r hn c | timeout 5 "$PROGRAM" --why font > out
test "$(grep -c 'it wants vowel, but reaches the edge of the text$' out)" = 1001

many 1000 "$(many 1000 '' 1 /)" 1 '' | timeout 5 "$PROGRAM" --why font > out
test "$(grep -c -e '-> numr$' out)" = 1000
test "$(grep -c -e '-> dnom$' out)" = 1000
