#!/bin/sh
# Runs the built program, $PROGRAM, on a font that kerns each pair of its 320 letters, and on
# 2,000 lines of text. That takes a second or two, or minutes if each rule is tried at each glyph.
set -eu

export LC_ALL=C

# The letters are U+0100 and up, which take two bytes each.
awk 'BEGIN {
  for (i = 0; i < 320; i++) printf "glyph g%d U+%X width 500\n", i, 256 + i
  print "pass kerning"
  for (i = 0; i < 320 * 320; i++) print "kern g" int(i / 320) " by -5 before g" i % 320
}' > font

awk 'BEGIN {
  for (i = 1; i <= 2000 * 50; i++) {
    code = 256 + i * 7 % 320
    printf "%c%c%s", 192 + int(code / 64), 128 + code % 64, i % 50 ? "" : "\n"
  }
}' > text

timeout 30 "$PROGRAM" font < text > out
test "$(grep -c 'kerned by -5$' out)" = 98000

# No rule begins with these glyphs, so there's nothing to explain.
awk 'BEGIN { for (i = 1; i <= 100000; i++) printf "x%s", i % 50 ? "" : "\n" }' > text
timeout 30 "$PROGRAM" --why font < text > out
test "$(grep -c '^  no rule applied$' out)" = 2000
