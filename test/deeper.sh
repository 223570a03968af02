#!/bin/sh
# Runs the built program, $PROGRAM, from the surface to the end of the positioner's travel, and checks
# the rules of --deeper-by from the outside. It runs in an empty folder.
set -eu

fail() {
  echo "$1"
  exit 1
}

# The last attempt is the first to go back to a site, and it starts at the limit.
options="--attempts 401 --seed 7 --depth-limit 20000 --hold 2"
"$PROGRAM" $options --start-depth 0 --deeper-by 50 --csv 2> story | awk -F, '
  function broken(rule) { print rule " on line " NR ": " $0; exit 1 }
  NR == 1 { next }
  $4 > 20000 { broken("too deep") }
  $3 == "hunt" && !has_hunted[$1]++ && $4 != 50 * ($1 - 1) { broken("hunted from the wrong depth") }
  END { if (!has_hunted[401]) { print "the last attempt never hunted"; exit 1 } }
'

grep -q '^Attempt 401, at x = 0 µm, y = 0 µm$' story || fail "the sites didn't start again"
grep -q '^Patched [1-9][0-9]* of 401\.' story || fail "the run ended with: $(tail -n 1 story)"
