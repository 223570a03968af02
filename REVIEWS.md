# Reviews

## 2027-01-09, second review, at 18cb02d

**I found two minor bugs, both very rare: a report can be further from the truth than README.md says.**
I found no fault in the rules of suction, movement or clipping, no crash, and no output lost silently.

### Bugs
The true values are the simulator's. I printed them from a scratch copy, and saw each report below from
the committed program. For each bug, it may be README.md's figure that should change.

1. **A cell's capacitance can be more than 6% too high.** README.md says that it's within 6% of the
   simulated cell's. Ten of the chosen attempts broke that, among seeds up to 113 million.

   | Input | True | Right answer | Reported |
   |-|-|-|-|
   | `--trouble leaky-cell --seed 42354174` | 25.41 pF | 23.9 to 26.9 pF | 27.3 pF, 7.4% high |
   | `--trouble leaky-cell --seed 44535419` | 25.40 pF | 23.9 to 26.9 pF | 27.0 pF, 6.2% high |
   | `--trouble ideal --seed 40794487` | 41.60 pF | up to 44.097 pF | 44.1 pF (44.104), barely over |

2. **A seal can be reported more than 7% too high.** README.md says that it's within 7% of the simulated
   seal during its 25 pulses, and at most 7% above the one that the cell opened behind. Three of the
   chosen attempts broke that, among seeds up to 20 million.

   | Input | True, as it opened | Right answer | Reported |
   |-|-|-|-|
   | `--trouble ideal --seed 17864200` | 4.93 GΩ | up to 5.28 GΩ | 5.36 GΩ, 8.6% high |
   | `--trouble ideal --seed 6364993` | 4.95 GΩ | up to 5.30 GΩ | 5.31 GΩ, 7.1% high |

### What I tried
- The first review took seeds as they came. I sifted up to 113 million for the simulator's extremes, and
  ran 117,000 attempts on those: the most noise, the highest access, the smallest and leakiest cells, the
  tightest, slowest and fastest seals, the toughest membranes among sparks, and the widest broken tips.
  Access stayed within 3.4%, and no seal was more than 41% low.
- Builds from before `--hold` and before `--deeper-by`. Their stories and CSV match today's byte for byte
  in 630 attempts, and the later build's do in 120 more with `--hold`.
- A terminal that goes away, a file size limit, a read-only standard output, `--help` on a full disk,
  both streams in one file, stopping and resuming the process, and another locale.
- Repeated, joined, shortened and non-UTF-8 options, whether neighboring seeds share cells, and whether one
  seed's cells stay put as the start depth changes.
- Memory and time for 5,000 attempts, hunts of 20,000 µm and hour-long holds. Memory stayed under 15 MB.

### More known gaps, for the owner to decide
All can be seen with the command. The first review's gaps, below, are still open.

1. **Comparing layers compares nothing but chance.** A simulated cell doesn't depend on its depth.
   `--trouble ideal --seed 5` reports 22.9 MΩ and 78.2 pF for the cells at 31, 47, 85, 101 and 182 µm, from
   starts of 0, 20, 40, 80 and 100. So under `--deeper-by`, any difference between the layers' cells is
   luck. Should README.md's "Comparing layers" say so?
2. **Some of the best cells report four times the noise, and nothing says why.** The report gives the noise
   of whichever range the amplifier was on, and a low access can need the wide one, as can a large leak.
   `--trouble ideal --seed 136279` has an access of 8.54 MΩ and says 6.6 pA RMS, where the narrow range
   would give 1.7. With `-n 30000`, 233 of 19,775 reports were like that, and someone who keeps only quiet
   cells would lose them. Only the CSV shows the range. Should the report name it?
3. **A grade can disagree with the number beside it.** Attempt 910 of `-n 1286` says "25.0 MΩ (fair)", and
   attempt 1286 says "25.0 MΩ (good)". NOTES.md has access good up to 25 MΩ, and the grade is of the
   unrounded number. That's 30 of those 19,775 reports.
4. **Static can be blamed on the membrane.** `--trouble sparks --seed 230533` ends with "the membrane
   wouldn't open", though 300 mbar opens that cell. Sparks broke up its last two bursts, which aren't made
   up for. That was 1 in 25,000 attempts on the toughest cells that can be opened.
5. **A broken tip can be blamed on the amplifier in the bath too.** `--trouble broken-tip --seed 3182583`
   ends with "the amplifier kept clipping". README.md says to look at the tip only once a seal had begun to
   form. It's rarer than one broken tip in a million.
6. **Input resistance can be a third low,** which is more than the first review saw, or NOTES.md's "nearly
   30%". `--trouble ideal --seed 64865185` says 332 MΩ for a cell of 499.

## 2027-01-09, at 7f04901

**I found no bug.**

### What I tried
- Every trouble, with holds, from the surface, the default depth and 19,800 µm, and with no room to hunt.
- 191,000 attempts against the simulated truth, at starts from 0 to 19,700 µm. No free tip was sucked,
  and access, capacitance and seal were all within README.md's figures.
- 480 runs with random options, in which a separate script checked the story's suction and counts, the
  report's access and seal, and the hold's rows against the CSV. In each, one attempt under `--deeper-by`
  matched a run that was given its depth, including some past attempt 400.
- Holds of 3600 s: a resealing cell, and nearly 400 with sparks, whose only other word was `unclear`.
- The edges of each option, the largest count and seeds, malformed values, and all 22 given cases.
- Both output streams when full, closed, non-blocking and slow, or full for only part of a run.

### Known gaps, for the owner to decide
Each is allowed by README.md or NOTES.md, but could hurt a user. The first three can be seen with the
command. The others needed a fault added to a scratch copy of the simulator.

1. **An attempt that starts near the depth limit spends a pipette with no chance of a cell.** With
   `--trouble ideal -n 300`, a start of 100 µm patches 297, 250 µm patches 157, 280 µm patches 42, and
   286 µm patches none. `--deeper-by` leads there without a warning: `-n 5 --deeper-by 50` starts its last
   attempt at the limit. Deep layers then look empty. Should it warn, or give each attempt the same room?
2. **A seal that's still tightening is reported low.** Attempt 22 of `--trouble ideal -n 22` says
   2.27 GΩ, and opened behind 3.52. Of 19,927 ideal cells that opened behind more than 2 GΩ, 1,123 were
   reported below 2, so someone who keeps only 2 GΩ seals would lose them.
3. **Input resistance reads low, and the report doesn't say so.** It includes the seal's leak. The worst
   was attempt 23,773 of `--trouble ideal`, with 341 MΩ for a cell of 497. That's 31% below, a little
   more than the "nearly 30%" in NOTES.md.
4. **A recording that's bad nearly half of the time can be usable throughout.** A seal that leaked
   1,770 pA for 12 pulses of every 25 gave "Held for 30 s, with 30 s usable". So did clipping every fifth
   pulse. Nothing printed hints at the leak but the CSV's resistances. The medians were settled for one odd
   pulse. Should they excuse twelve, in every second?
5. **Debris that stays on the tip gets 58 s of suction,** up to 60 mbar, with no cell there. The reason
   given is "no gigaseal formed". The owner has accepted this.
6. **A tip that breaks at -70 mV is blamed on the amplifier,** as "kept clipping" or as `unclear`
   seconds. The owner has accepted this too.
7. **A healthy cell that's very small or very slow can't be read,** such as 9 pF behind 10 MΩ, or 300 pF
   behind 50 MΩ. Its pulses are unreadable, which would abandon the attempt.

Ctrl-C and a closed pipe end a run without withdrawing the pipette. That harms nothing while the rig is
simulated, but would on a real one.
