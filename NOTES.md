# Notes

## Open questions
- **Should a pulse of a lost seal count towards a report's seal?** It does, since a slackened seal is
  to be reported as it is. So a seal that falls below 500 MΩ for 13 to 24 pulses, just before its cell
  opens, is reported that low. The simulator never does that. The alternative is to pass over those
  pulses too, which would report a better seal than the cell had.

## Rules that must always hold
1. There is no suction until a sustained rise in resistance has shown contact, or once that's lost.
2. The pipette never moves sideways inside tissue.
3. The pipette never goes beyond its depth limit.
4. A clipped test pulse never counts as evidence for moving to the next stage.
5. Every attempt ends, with a quality report or a reason, and leaves the pipette out of the tissue
   with the suction off.
6. Each test pulse is fitted before the next one arrives.
7. The numbers in a quality report are the cell's, and not the tube's.
8. Until contact, every pulse is made with positive pressure, which keeps the tip clean.
9. A report's seal comes only from clean pulses taken on the sealed cell before it opened.
10. An exit code of 0 or 1 means that all that the user asked to have printed was written.

## Other rules
- A sustained rise is 25 clean pulses in a row (one second), each at least 10% above the baseline,
  with the pipette standing still. Contact is lost when it falls to less than 5% above the baseline.
- A rise to more than twice the baseline is taken as a clog. A smaller one is never checked by backing
  off or by a jet, since either may lose a real cell.
- A pulse is unreadable if it doesn't have the shape of a pipette's or a cell's response, or has no
  noise at all. Like a clipped one, it starts a stage's evidence again, and stops movement and suction.
- 25 pulses in a row that show the same fault abandon the attempt. So does standing still for 60 s in
  the seal, 14 s in the opening, or 30 s in another stage.
- The hunt steps on after 5 pulses at one depth, if the latest is clean and shows no rise.
- A seal that grew by less than 30% in 2 s gets 10 mbar more suction, up to 60. The pipette is held at
  -70 mV from 100 MΩ on.
- A lost contact stops the suction at once. If it comes back before the attempt is abandoned, the
  sealing starts again with 2 s of no suction.
- The opening has seven bursts of 0.4 s, 2 s apart, from 100 to 340 mbar. They start after one pulse
  without suction. A burst stops at the first sign of a cell.
- A cell that opens before the gigaseal has held for its 25 pulses is abandoned. One that opens by
  itself afterwards is kept.
- A gigaseal is lost when it falls below 500 MΩ with no cell's capacitance behind it.
- A cell can be read only if its time constant is from about 0.1 to 10 ms. Others are unreadable, such
  as one of 9 pF behind 10 MΩ.
- A report's grade is the worse of two. Access is good up to 25 MΩ and fair up to 40, and the holding
  current is good up to 100 pA and fair up to 300. A poor cell still counts as patched.
- A report's seal counts pulses of any stage before the assessment, even during a burst, and they
  needn't be in a row. It's reported as it is, even below 1 GΩ, and has no part in the grade.
- A report's input resistance includes the seal's leak, as is usual. So it can be nearly 30% below
  the cell's own.
- A resistance above 50 GΩ reads as 50 GΩ. Depths can be set from 0 to 20,000 µm, the positioner's
  travel.
- Each attempt has a new pipette and new tissue. Sites are 50 µm apart on a grid of 20 by 20, which
  starts again after 400 attempts.
