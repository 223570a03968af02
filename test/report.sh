#!/bin/sh
# Runs the built program, $PROGRAM, for many attempts, and checks each report against its own pulses.
# It runs in an empty folder.
set -eu

"$PROGRAM" --attempts 1000 --csv > pulses.csv 2> story

# A noise row names the wide range just when 13 or more of the last 25 pulses were made on it.
awk -F, '
  function broken(rule) { print rule " in attempt " attempt ": " $0; failed = 1; exit 1 }
  FILENAME == "pulses.csv" { is_wide[$1, FNR % 25] = $7 == "wide"; next }
  /^Attempt / { attempt++ }
  /^    noise / {
    wide = 0
    for (at = 0; at < 25; at++) wide += is_wide[attempt, at]
    if (/ pA RMS, on the amplifier.s wide range$/ != (wide >= 13)) broken(wide " wide pulses")
    if (wide > 0 && wide < 25) mixed[wide >= 13]++
  }
  END {
    if (!failed && !(mixed[0] && mixed[1])) { print "too few reports were on both ranges"; exit 1 }
  }
' pulses.csv story
