# Reviews

## 2027-01-09, at 7f04901

**I found no bug.**

### What I tried
- Every trouble, with holds, from the surface, the default depth and 19,800 µm, and with no room to hunt.
- 191,000 attempts against the simulated truth, at starts from 0 to 19,700 µm. No free tip was sucked,
  and access, capacitance and seal were all within README.md's figures.
- 480 runs with random options, in which a separate script checked the story's suction and counts, the
  report's access and seal, and the hold's rows against the CSV. In each, one attempt under `--deeper-by`
  matched a run that was given its depth, including some past attempt 400.
- Holds of 3600 s: a resealing cell, and nearly 400 with sparks, whose only other word was `unclear`.
- The edges of each option, the largest count and seeds, malformed values, and all 22 given cases.
- Both output streams when full, closed, non-blocking and slow, or full for only part of a run.

### Known gaps, for the owner to decide
Each is allowed by README.md or NOTES.md, but could hurt a user. The first three can be seen with the
command. The others needed a fault added to a scratch copy of the simulator.

1. **An attempt that starts near the depth limit spends a pipette with no chance of a cell.** With
   `--trouble ideal -n 300`, a start of 100 µm patches 297, 250 µm patches 157, 280 µm patches 42, and
   286 µm patches none. `--deeper-by` leads there without a warning: `-n 5 --deeper-by 50` starts its last
   attempt at the limit. Deep layers then look empty. Should it warn, or give each attempt the same room?
2. **A seal that's still tightening is reported low.** Attempt 22 of `--trouble ideal -n 22` says
   2.27 GΩ, and opened behind 3.52. Of 19,927 ideal cells that opened behind more than 2 GΩ, 1,123 were
   reported below 2, so someone who keeps only 2 GΩ seals would lose them.
3. **Input resistance reads low, and the report doesn't say so.** It includes the seal's leak. The worst
   was attempt 23,773 of `--trouble ideal`, with 341 MΩ for a cell of 497. That's 31% below, a little
   more than the "nearly 30%" in NOTES.md.
4. **A recording that's bad nearly half of the time can be usable throughout.** A seal that leaked
   1,770 pA for 12 pulses of every 25 gave "Held for 30 s, with 30 s usable". So did clipping every fifth
   pulse. Nothing printed hints at the leak but the CSV's resistances. The medians were settled for one odd
   pulse. Should they excuse twelve, in every second?
5. **Debris that stays on the tip gets 58 s of suction,** up to 60 mbar, with no cell there. The reason
   given is "no gigaseal formed". The owner has accepted this.
6. **A tip that breaks at -70 mV is blamed on the amplifier,** as "kept clipping" or as `unclear`
   seconds. The owner has accepted this too.
7. **A healthy cell that's very small or very slow can't be read,** such as 9 pF behind 10 MΩ, or 300 pF
   behind 50 MΩ. Its pulses are unreadable, which would abandon the attempt.

Ctrl-C and a closed pipe end a run without withdrawing the pipette. That harms nothing while the rig is
simulated, but would on a real one.
