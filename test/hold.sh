#!/bin/sh
# Runs the built program, $PROGRAM, for the longest hold, and checks the hold's rules from the outside.
# It runs in an empty folder.
set -eu

fail() {
  echo "$1"
  exit 1
}

# From 18 s on, this cell is closed for 7 seconds in every 26.
"$PROGRAM" --trouble resealing-cell --seed 4 --hold 3600 --csv --timing > pulses.csv 2> story
grep -q '^  Held for 3600 s, with 2634 s usable\.$' story || fail "the longest hold: $(grep Held story)"
[ "$(grep -c ',hold,' pulses.csv)" = 90000 ] || fail "the longest hold lacks some pulses"

# As in speed.sh, the mean has to be under a hundredth of the time between pulses.
mean=$(sed -n 's/^90773 pulses took \([0-9]*\)\.[0-9] µs each.*/\1/p' story)
[ "$mean" -lt 195 ] || fail "too slow: $(tail -n 1 story)"

awk -F, '
  function broken(rule) { print rule " on line " NR ": " $0; exit 1 }
  $3 == "hold" {
    if ($4 != depth) broken("moved")
    if ($6 != -70000) broken("not at -70 mV")
    if ($5 > 0) broken("blew on the cell")
    if ($5 < 0) { sucked++; if (!was_closed) broken("sucked on no closed cell") }
  }
  { depth = $4; was_closed = $8 == "clean" && $9 >= 500000 && $12 < 5000 }
  END { if (!sucked) { print "the hold had no suction"; exit 1 } }
' pulses.csv

# Holding cells changes nothing else that's printed.
"$PROGRAM" --attempts 100 --seed 7 | sed '$d' > unheld
"$PROGRAM" --attempts 100 --seed 7 --hold 25 > held
grep -q '^  Held for' held && grep -q '^  Let go after' held || fail "the holds all ended alike"
grep -v '^  Held for\|^  Let go after\|^    [0-9]* to [0-9]* s ' held | sed '$d' | cmp - unheld
