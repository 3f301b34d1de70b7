#!/bin/sh
# Runs the built program, $PROGRAM, on texts of which 100,000 glyphs are deleted. Each takes well
# under a second. The limit is for slow machines.
set -eu

. "$(dirname "$0")/helpers.sh"

cat > font <<'END'
glyph a "a" width 500
glyph joiner "j" width 0
mark vowel "v"
pass clean
  drop: delete [joiner vowel]
END

many 100000 '' av '' | timeout 10 "$PROGRAM" --why font > out
grep -q '^  199999-200000  *a#100000  *drop ' out

# One letter gets all the characters.
many 100000 a j '' | timeout 10 "$PROGRAM" --why font > out
test "$(grep -c ' deleted$' out)" = 100000
grep -q '^  1-100001  *a#1  *drop ' out

many 100000 v j '' | timeout 10 "$PROGRAM" --why font > out
test "$(grep -c ' deleted$' out)" = 100000
grep -q '^  1-100001  *vowel#1  *drop ' out
