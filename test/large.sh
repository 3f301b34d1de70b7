#!/bin/sh
# Runs the built program, $PROGRAM, on a font of 2,000 glyphs and 10,000 kerning pairs, and on a
# ligature that looks past 100,000 marks.
set -eu

. "$(dirname "$0")/helpers.sh"

awk 'BEGIN {
  print "glyph a \"a\" width 500\nglyph b \"b\" width 500\nglyph a_b width 900 components 2"
  print "mark m \"m\"\nanchor m _top 0 0\nanchor m top 0 10\nanchor a_b top 100 500 component 1"
  for (i = 0; i < 2000; i++) print "glyph g" i " width 500"
  print "pass ligatures skip marks\njoin a b -> a_b\npass position\nattach m to top"
  for (i = 0; i < 10000; i++) print "kern g" i % 2000 " by -5 before g" int(i / 2000)
  print "last: kern a_b by -5 before a_b"
}' > font

many 10000 '' ab '' | "$PROGRAM" --why font > out
test "$(grep -c 'kerned by -5$' out)" = 9999
tail -n 1 out | grep -q '^  19999-20000  *a_b#10000 '

many 100000 a m b | "$PROGRAM" font > out
grep -q '^  100001  m  *100  1000490 .* a_b#1 component 1, at top of m#100000 ' out
grep -q '^  1-100002  *a_b#1 ' out
