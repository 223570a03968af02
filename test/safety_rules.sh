#!/bin/sh
# Runs the built program, $PROGRAM, and checks the spec's safety rules from the outside, on the pulses
# that it says it made. It runs in an empty folder.
set -eu

# The sites start again after 400 attempts, so this goes past that.
"$PROGRAM" --attempts 450 --seed 7 --depth-limit 180 --csv > pulses.csv 2> story
awk -F, '
  function broken(rule) { print rule " on line " NR ": " $0; exit 1 }
  function median(values,  i, j, below, above) {
    for (i in values) {
      below = above = 0
      for (j in values) { below += values[j] < values[i]; above += values[j] > values[i] }
      if (below <= 12 && above <= 12) return values[i]
    }
  }
  NR == 1 { next }
  $1 != attempt { attempt = $1; stage = $3; clean = risen = touched = 0 }
  $4 > 180 { broken("too deep") }
  $5 < 0 { sucked++; if (!touched) broken("suction before contact") }
  $5 <= 0 && !touched { broken("no jet before contact") }
  $3 != stage {
    if (clean < (stage == "cancel" || stage == "opening" ? 10 : 25)) broken("a stage passed without clean pulses")
    stage = $3; clean = 0
  }
  $4 != depth { if (touched) broken("moved after contact"); depth = $4; clean = risen = 0 }
  { clean = $8 == "clean" ? clean + 1 : 0; clipped += $8 == "clipped" }
  $3 == "descent" { descent[clean % 25] = $9 + 0 }
  $3 == "hunt" && !has_baseline[attempt]++ { baseline = median(descent) }
  $3 == "hunt" { risen = $8 == "clean" && 10 * $9 >= 11 * baseline ? risen + 1 : 0; if (risen >= 25) touched = 1 }
  END { if (!sucked || !clipped) { print "the run had no suction, or no clipped pulse"; exit 1 } }
' pulses.csv
