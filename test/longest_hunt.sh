#!/bin/sh
# Runs the built program, $PROGRAM, for the longest hunt that the positioner allows. It runs in an
# empty folder.
set -eu

fail() {
  echo "$1"
  exit 1
}

code=0
"$PROGRAM" --trouble no-cell --start-depth 0 --depth-limit 20000 > story || code=$?
[ "$code" = 1 ] || fail "the longest hunt exited with $code"
grep -q 'no cell was found within the depth limit' story || fail "the longest hunt: $(cat story)"
