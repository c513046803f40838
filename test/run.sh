#!/bin/sh
# Tests the output and exit codes of the built program, $PROGRAM. It runs in an empty folder.
set -eu

# Runs a command, saves what it prints in the files out and err, and checks its exit code.
expect_exit() {
  expected_code=$1
  shift
  code=0
  "$@" > out 2> err || code=$?
  if [ "$code" != "$expected_code" ]; then
    echo "$*: expected exit code $expected_code, but got $code: $(cat err)"
    exit 1
  fi
}

expect_text() {
  grep -qF -- "$2" "$1" || { echo "expected '$2' in $1, but got: $(cat "$1")"; exit 1; }
}

printf 'first: c | ^d (c) ~c\nsecond: c | b c ^a (g) ~g\n' > tone
printf 'the Lord is my shep-herd I shall not want\n' > list
printf 'The ^Lord is my ^shepherd; * I ^shall not ^want.\n' > verses
expect_exit 0 "$PROGRAM" verses --syllables list --pattern tone
expect_text out 'A  The Lord is my | shep-herd; *'

# The verses can come through a pipe.
printf 'my ^shepherd * my ^Lord\n' | expect_exit 1 "$PROGRAM" /dev/stdin -s list -p tone
expect_text out 'my ^Lord'
expect_text err '1: second half: the ending needs 3 syllables'

expect_exit 2 "$PROGRAM" missing -s list -p tone
expect_text err 'no such file or folder'

if [ -w /dev/full ]; then
  expect_exit 3 sh -c '"$PROGRAM" verses -s list -p tone > /dev/full'
  expect_text err 'the output is incomplete'
fi

expect_exit 0 "$PROGRAM" --help
expect_text out usage
