#!/bin/sh
# Runs the built program, $PROGRAM, on long texts whose marks a reorder has to keep in order. Each
# takes a second or two. The limit is for slow machines.
set -eu

. "$(dirname "$0")/helpers.sh"

cat > font <<'END'
glyph a "a" width 500
glyph b "b" width 500
glyph c "c" width 500
mark m "m"
mark n "n"
mark k "k"
pass p skip k
  swap: reorder a b -> 2 1
  pull: reorder m c n -> 3 1 2
  flip: reorder m n -> 2 1
  hook: reorder n c* b -> 2 3 1
END

# Each match has to ask where an earlier one has put a letter.
many 50000 '' abmcn '' | timeout 20 "$PROGRAM" font > out
grep -q '^  249999  m  .*  a#249997  *pull$' out

# All the matches are on one letter.
many 50000 a mn '' | timeout 20 "$PROGRAM" font > out
grep -q '^  100001  m  .*  a#1  *flip$' out

# One match looks past all the marks.
many 50000 an ck b | timeout 20 "$PROGRAM" font > out
grep -q '^  100003  n  .*  b#100002  *hook$' out
