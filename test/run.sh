#!/bin/sh
# Tests the output and exit codes of the built program, $PROGRAM. It runs in an empty folder.
set -eu

# Runs a command, saves what it prints in the files out and err, and checks its exit code.
expect_exit() {
  expected_code=$1
  shift
  code=0
  "$@" > out 2> err || code=$?
  if [ "$code" != "$expected_code" ]; then
    echo "$*: expected exit code $expected_code, but got $code: $(cat err)"
    exit 1
  fi
}

expect_text() {
  grep -qF -- "$2" "$1" || { echo "expected '$2' in $1, but got: $(cat "$1")"; exit 1; }
}

echo 'glyph a "a" width 500' > font
expect_exit 0 "$PROGRAM" font a
expect_text out 'U+0061'

expect_exit 2 "$PROGRAM" font "$(printf 'a\377')"
expect_text err "a TEXT isn't UTF-8"

echo 'glyph a' > bad
expect_exit 1 "$PROGRAM" bad a
expect_text err 'bad:1:8: expected `width`'

# The message shows the bad byte as U+FFFD.
printf 'glyph a\n# caf\351\n' > bad
expect_exit 1 "$PROGRAM" bad a
expect_text err 'bad:2:6: a rule file has to be UTF-8'
expect_text err "$(printf '# caf\357\277\275')"

expect_exit 2 "$PROGRAM" missing
expect_text err 'no such file or folder'

expect_exit 0 "$PROGRAM" --help
expect_text out usage

# Every write to /dev/full fails, as on a full disk. Not every system has it.
to_full_disk() { "$@" > /dev/full; }

if [ -c /dev/full ]; then
  # These are all the ways to get output: the help, and short and long traces from either source.
  awk 'BEGIN { for (i = 0; i < 5000; i++) print "a" }' > text
  echo 'pass p' >> font
  for arguments in --help -h 'font a --help' 'font a' '--why --pass p font a a' font; do
    expect_exit 0 "$PROGRAM" $arguments < text
    expect_exit 3 to_full_disk "$PROGRAM" $arguments < text
    expect_text err 'the output is incomplete'
  done
fi
