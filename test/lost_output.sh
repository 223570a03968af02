#!/bin/sh
# Runs the built program, $PROGRAM, with standard streams that really can't be written. It runs in an
# empty folder.
set -eu

if [ ! -w /dev/full ]; then
  echo "there's no /dev/full" > "$SKIP_FILE"
  exit 0
fi

fail() {
  echo "$1"
  exit 1
}

# Descriptor 4 is a full disk, and 5 is a pipe whose reader has gone.
mkfifo pipe
exec 4> /dev/full 3<> pipe 5> pipe 3<&-

# Takes the exit code that's expected, the descriptors for standard output and standard error, and
# the program's arguments.
expect_exit() {
  expected=$1 out=$2 error=$3
  shift 3
  code=0
  "$PROGRAM" "$@" >&"$out" 2>&"$error" || code=$?
  [ "$code" = "$expected" ] || fail "$* >&$out 2>&$error exited with $code, and not $expected"
}

for broken in 4 5; do
  expect_exit 101 6 "$broken" --trouble ideal --seed 5 --csv 6> pulses
  "$PROGRAM" --trouble ideal --seed 5 --csv 2> story | cmp - pulses
  expect_exit 101 6 "$broken" --trouble broken-tip -n 3 --csv 6> pulses
  "$PROGRAM" --trouble broken-tip -n 3 --csv 2> story | cmp - pulses
  expect_exit 101 6 "$broken" --trouble ideal --timing 6> story
  expect_exit 2 6 "$broken" -n 0 6> story

  # Nothing was to be written there, so nothing is lost.
  expect_exit 0 6 "$broken" --trouble ideal 6> story
  expect_exit 1 6 "$broken" --trouble broken-tip 6> story
done

# Standard output is lost, with a cell patched and without.
for trouble in ideal broken-tip; do
  expect_exit 101 4 6 --trouble "$trouble" 6> message
  [ "$(cat message)" = "The program couldn't write its standard output." ] || fail "$(cat message)"
  expect_exit 101 4 6 --trouble "$trouble" --csv 6> story
  expect_exit 141 5 6 --trouble "$trouble" 6> message
done

expect_exit 101 4 6 --help 6> message
