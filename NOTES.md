# Notes

## Open questions
- **What is a "sustained rise"?** The spec gives no numbers. Here it is 25 clean test pulses in a
  row (one second), each at least 10% above the baseline that was measured in the tissue, with the
  pipette standing still.
- **Can a clog pass for contact?** Yes. Resistance alone can't tell a cell from debris that stays on
  the tip. A rise to more than twice the baseline is taken as a clog. A smaller one that lasts gets
  suction, and the attempt is then abandoned because no seal forms.

## Rules that must always hold
1. There is no suction until a sustained rise in resistance has shown contact.
2. The pipette never moves sideways inside tissue.
3. The pipette never goes beyond its depth limit.
4. A clipped test pulse never counts as evidence for moving to the next stage.
5. Every attempt ends, with a quality report or a reason, and leaves the pipette out of the tissue
   with the suction off.
6. Each test pulse is fitted before the next one arrives.
7. The numbers in a quality report are the cell's, and not the tube's.
