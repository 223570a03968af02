#!/bin/sh
# Runs the built program, $PROGRAM, for many attempts, and checks its real speed, which a simulated
# machine can't show. It runs in an empty folder.
set -eu

fail() {
  echo "$1"
  exit 1
}

"$PROGRAM" --attempts 500 --timing > story 2> timing
[ "$(grep -c '^  Patched in\|^  Abandoned after' story)" = 500 ] || fail "an attempt has no ending"

# A busy machine can hold up any one pulse, so this judges the mean. It has to be under a hundredth
# of the 19,520 µs between a sweep and the next.
mean=$(sed -n 's/.* pulses took \([0-9]*\)\.[0-9] µs each.*/\1/p' timing)
[ "$mean" -lt 195 ] || fail "too slow: $(cat timing)"
