# Notes

## Open questions
None.

## Rules that must always hold
1. There is no suction until a sustained rise in resistance has shown contact, or once that's lost.
2. The pipette never moves sideways inside tissue.
3. The pipette never goes beyond its depth limit.
4. A clipped test pulse never counts as evidence for moving to the next stage.
5. Every attempt ends, with a quality report or a reason, and so does every hold. Then the pressure
   goes off, and after that the pipette is withdrawn from the tissue.
6. Each test pulse is fitted before the next one arrives.
7. The numbers in a quality report are the cell's, and not the tube's. Its seal comes only from clean
   pulses taken on the sealed cell before it opened.
8. Until contact, every pulse is made with positive pressure, which keeps the tip clean.
9. An exit code of 0 or 1 means that all that the user asked to have printed was written.
10. A second is called usable only if its own clean pulses all show an open cell, at most 5 of them have
    a holding current beyond 300 pA, and at most 5 an access more than 20% from the report's. Five or
    fewer of each never discard it.
11. There's no hold without `--hold`. A hold never moves the pipette or changes a report, and never
    sucks straight after a pulse that isn't clean or shows an open cell or a lost seal.
12. An attempt starts its hunt at `--start-depth`, plus any `--deeper-by` for each attempt before it. It
    has the same pulses, story, report and hold as the attempt of that number and seed in a run that was
    given that depth as `--start-depth`.
13. Two reports that print the same access and holding current have the same grades.

## Other rules
- A rise to more than twice the baseline is taken as a clog. A smaller one is never checked by backing
  off or by a jet, since either may lose a real cell.
- A pulse is unreadable if it doesn't have the shape of a pipette's or a cell's response, or has no
  noise at all.
- 25 pulses in a row that show the same fault abandon the attempt. So does standing still for 60 s in
  the seal, 14 s in the opening, or 30 s in another stage.
- The hunt steps on after 5 pulses at one depth, if the latest is clean and shows no rise.
- A seal that grew by less than 30% in 2 s gets 10 mbar more suction, up to 60. The pipette is held at
  -70 mV from 100 MΩ on.
- Contact is lost when the resistance falls to less than 5% above the baseline. If it comes back before
  the attempt is abandoned, the sealing starts again with 2 s of no suction.
- The opening has seven bursts of 0.4 s, 2 s apart, from 100 to 340 mbar. They start after one pulse
  without suction. A burst stops at the first sign of a cell.
- A cell that opens before the gigaseal has held for its 25 pulses is abandoned.
- A gigaseal is lost when it falls below 500 MΩ with no cell's capacitance behind it.
- A cell can be read only if its time constant is from about 0.1 to 10 ms. Others are unreadable, such
  as one of 9 pF behind 10 MΩ.
- A report's seal counts pulses of any stage before the assessment, even during a burst, and they
  needn't be in a row. Those of a lost seal count too. It's reported even if it's below 1 GΩ.
- A resistance above 50 GΩ reads as 50 GΩ. Depths can be set from 0 to 20,000 µm, the positioner's
  travel.
- Each attempt has a new pipette and new tissue. Sites are 50 µm apart on a grid of 20 by 20.
- The story and the report leave out a hold's pulses, but `--timing` covers them.
- A hold compares with its report's unrounded access, even once the cell has been reopened.
- Any word but `closed`, even `unclear`, starts a hold's bursts again from the weakest. A pulse of a
  burst that rule 11 denies its suction isn't made up for, and the rest of the burst goes on.
- A hold that was to end anyway with its 20th unusable second says "Held for". One that was cut short
  says "Let go after".
- A hold has a row for each longest stretch of one word. Only a usable, leaky or drifted one gives an
  access. Any that really had suction says so, even if it's usable.
- The three troubles of a hold are `ideal` until their cell has been open for 20 s. A `resealing-cell`
  opens again to the same suction, and its seal doesn't grow while it's closed.
