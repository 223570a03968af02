# autopatch

Lowers a simulated glass pipette onto a neuron, seals it and opens it. It fits every test pulse's
decay for resistance and capacitance, cancels the pipette's own, and chooses when to suck, wait or
give up. Each attempt ends with a quality report or a reason. It can then hold the cell, and say which
seconds of the recording are usable. Time is simulated, so an attempt takes milliseconds.

    stet build -o tmp/autopatch
    tmp/autopatch --trouble ideal --seed 5

prints

    Attempt 1, at x = 0 µm, y = 0 µm
        1.20 s  pipette is 6.92 MΩ, with 6.3 pF cancelled
        4.20 s  hunting from 100 µm, with a baseline of 6.92 MΩ
       21.60 s  contact at 182 µm, where it rose to 7.69 MΩ
       23.60 s  seal stalled at 8.31 MΩ, so sucking at -10 mbar
       29.96 s  sealed at 1.60 GΩ
       30.44 s  trimmed the pipette's cancellation to 6.6 pF
       30.48 s  burst of suction at -100 mbar
       32.48 s  burst of suction at -140 mbar
       34.48 s  burst of suction at -180 mbar
       36.48 s  burst of suction at -220 mbar
       38.48 s  burst of suction at -260 mbar
       39.00 s  the cell is open
      Patched in 40.00 s. Quality: good
        access            22.9 MΩ (good), of which the pipette is 6.92 MΩ
        holding current   -11 pA at -70 mV (good)
        seal              4.13 GΩ
        input resistance  181 MΩ
        cell capacitance  78.2 pF, after cancelling the pipette's 6.6 pF
        noise             1.0 pA RMS
        test pulses       1000 taken, 0 clipped, 0 unreadable

    Patched 1 of 1.

Other things to try:

    tmp/autopatch --attempts 10                        # with trouble left to chance
    tmp/autopatch --trouble fragile-seal               # --help lists the troubles
    tmp/autopatch --start-depth 50 --depth-limit 80    # in µm below the surface
    tmp/autopatch --attempts 4 --deeper-by 50          # each attempt starts deeper
    tmp/autopatch --csv > tmp/pulses.csv               # every pulse, for plotting
    tmp/autopatch --attempts 100 --timing              # how long the fits really take

It exits with 0 if it patched a cell, 1 if every attempt was abandoned, and 2 for a wrong option. If
any of its standard output or standard error can't be written, it goes on to its end and then exits
with 101, whether or not it patched a cell. But a closed pipe on standard output ends it at once,
with 141.

## The stages

There are 25 test pulses a second, each of 10 mV. A stage is passed only by clean pulses in a row.

| Stage | What it does | Passed by |
|-|-|-|
| bath | Zeroes the electrode and cancels the pipette's capacitance, at 200 mbar | 25 pulses of 3 to 9 MΩ, with at most 10 pA and 0.3 pF left |
| descent | Goes down to the start depth, at 800 mbar | 25 pulses there, from 80% to 115% of the bath's resistance |
| hunt | Steps down 1 µm at a time at 30 mbar, and stands still for a rise | 25 pulses from 110% to 200% of the descent's baseline |
| seal | Waits while the seal grows, and sucks harder when it stalls | 25 pulses of 1 GΩ or more, with no open cell |
| cancel | Trims the cancellation | 10 pulses with at most 0.1 pF left, and 500 MΩ or more or an open cell |
| opening | Gives ever stronger bursts of suction | 10 pulses that charge a cell of 5 pF or more |
| assessment | Measures the cell | 25 more of those |

"Sealed at" gives the seal with which that stage was passed. A report gives the one that the cell
opened behind, which is usually tighter.

A low access or a large leak can need the amplifier's wide range, which is four times as noisy. If 13 or
more of a report's 25 pulses were made on it, the noise row says so, as in "6.6 pA RMS, on the
amplifier's wide range". The number is as it was measured.

## Comparing layers

`--deeper-by MICRONS` starts each attempt's hunt 0 to 20,000 µm deeper than the one before.

    tmp/autopatch -n 4 --start-depth 40 --deeper-by 60

hunts from 40, 100, 160 and 220 µm. Every attempt counts, even one that's abandoned in the bath, and
where it found its cell makes no difference to the next. The sites start again after 400 attempts,
but the depths don't.

All the attempts have the same `--depth-limit`, which is 300 µm by default, so later ones have less
room to hunt in. If the last would start beyond it, the whole run is refused as a wrong option, before
a pipette is spent.

## Holding a cell

`--hold SECONDS` keeps each patched cell for 1 to 3600 s after its report, at -70 mV and without
moving. The test pulses go on, in a CSV stage named `hold`.

    tmp/autopatch --trouble resealing-cell --seed 4 --hold 30

adds these lines to the report:

      Held for 30 s, with 23 s usable.
        0 to 18 s         usable, access 17.3 MΩ
        18 to 25 s        closed, suction to -180 mbar
        25 to 30 s        usable, access 17.3 MΩ

A row gives the median access of its last second, and its strongest suction. An even count's median is
the greater middle value. The run's last line then counts the cells that were usable for the whole
hold. `drifting-cell` and `dying-cell` are two more troubles to try.

Each second gets the first word that fits its 25 pulses. Only clean ones count. The counts for `leaky`
and `drifted` are separate, and each adds both directions together.

| Word | When |
|-|-|
| unclear | Fewer than 20 are clean |
| lost | Any shows no open cell and reads below 500 MΩ |
| closed | Any shows no open cell |
| leaky | More than 5 have a holding current beyond 300 pA, either way |
| drifted | More than 5 have an access more than 20% above or below the report's |
| usable | Otherwise |

After the 2nd, 4th, … 14th closed second in a row, the next begins with a burst of 10 pulses, at 100,
140, … 340 mbar of suction. After 20 seconds in a row that aren't usable, the cell is let go. It counts
as patched however its hold goes.

## Accuracy

These figures come from surveys that compared reports with the simulated cell. They hold for nearly all
attempts, but noise allows no sure bound.

- **Access** is within 4%.
- **Capacitance** is within 6%. The worst that has been seen is 7.4% high:
  `--trouble leaky-cell --seed 42354174` reports 27.3 pF for a cell of 25.41.
- **The seal** is within 7% of the simulated seal during its 25 pulses. Their middle is about half a
  second before the cell opens, so a seal that's still tightening fast reads low. Against the simulated
  seal as the cell opened, a report is from 45% below to 7% above, and three in four of 65,000 ideal
  cells were within 4%. The worst that has been seen on the high side is 8.6%:
  `--trouble ideal --seed 17864200` reports 5.36 GΩ for a seal of 4.93.

## Limits

- **A usable second may have a brief fault in it.** Up to 5 of its pulses may be clipped or unreadable,
  5 more beyond the limit on holding current, and another 5 beyond the limit on access.
- **Debris that stays on the tip may pass for contact,** since resistance alone can't tell it from a
  cell. It then gets 58 s of suction, and the attempt is abandoned because no gigaseal formed.
- **A tip that breaks at -70 mV may be reported as clipping,** since it can saturate the amplifier.
  It gets no more suction. So if "the amplifier kept clipping" once a seal had begun to form, look at
  the tip. In a hold, such a tip gives `unclear` seconds.

## What's proved

These hold whatever the amplifier records. A pulse is *clean* if it's neither clipped nor unreadable.
It *shows an open cell* if it charges 5 pF or more behind the tip. The *baseline* is the pipette's
resistance in the tissue, before it touches a cell.

- **Contact.** There's no suction until the hunt has seen 25 clean pulses in a row at least 10% above
  the baseline, all at the depth where the pipette still is. The hunt moves 1 µm at a time, and never
  straight after a pulse that shows such a rise.
- **A lost cell.** There's no suction to seal if any of the latest 25 pulses read less than 5% above
  the baseline, and none to open unless the latest read 500 MΩ or more.
- **The baseline** is the median of 25 clean pulses in a row at the start depth, taken before the rise
  that shows contact. It never changes afterwards.
- **The start depth** of an attempt is `--start-depth`, plus `--deeper-by` for each attempt before it,
  however those ended. Once the options are accepted, working it out never crashes. The baseline is
  taken there, but that the hunt then begins there is only tested.
- **Movement.** The pipette moves sideways only while it's above the tissue. It's never sent beyond
  the depth limit that the user gave, and from contact until it's withdrawn it doesn't move at all.
- **Pressure.** Until contact, each pulse is made at the pressure in the table of stages. After it the
  pressure is never positive, and suction is at most 60 mbar to seal and 340 to open. There's none in
  the table's other stages, or straight after a pulse that shows an open cell. That the opening's suction
  comes in short bursts, from the weakest up, is only tested.
- **Clipping.** A pulse counts as clipped exactly when one of its samples is at the converter's
  limit. After a pulse that isn't clean, the next is made at the same depth and without suction.
- **Stages.** None is skipped. Unless the attempt has been abandoned, each is passed exactly when the
  table's last column says, by clean pulses in a row, all taken in that stage and at one depth.
- **A report** has the medians of the assessment's 25 pulses, which were made at -70 mV, and the
  range that 13 or more of them were made on. The pipette's resistance is the median of the pulses that
  passed the bath. The electrode is zeroed only in the bath, and the cancellation changes only there and
  in the cancel stage.
- **A report's seal** is the median of the latest 25 pulses before the assessment that were clean and
  showed no open cell. There are always 25, and each either read a gigaseal in the seal stage or came
  after that stage was passed.
- **A hold** is made exactly when `--hold` was given and the cell was patched. It never moves the
  pipette or changes the report. Its pulses are made at -70 mV, with the report's cancellation.
- **A hold's seconds** each get the word that the table of words gives for their own 25 pulses. So a
  second is usable exactly when it has at least 20 clean pulses, which all show an open cell, and at
  most 5 of them are beyond each of that table's two limits. Those few may be far beyond.
- **A hold's suction** comes only straight after a clean pulse that read 500 MΩ or more and showed no
  open cell. Apart from that, its bursts are exactly as "Holding a cell" says, with no pressure between.
- **The ending.** An attempt can't go on making pulses forever, but the proved limit is loose: a minute
  for each stage and each µm, which comes to hours. A hold ends exactly when its time is up or 20 seconds
  in a row weren't usable. After the last pulse, the pressure goes off and then the pipette comes out of
  the tissue.
- **Giving up.** "No cell" is the reason only at the depth limit. "No gigaseal" needs 60 s of sealing,
  "wouldn't open" 14 s of opening, and "never settled" 30 s at a standstill. Any other reason needs a
  second at a standstill, ending in a pulse that doesn't help to pass the stage. That one bad pulse
  isn't enough, and that each stage gets its whole time, are only tested.
- **Each pulse** is read and acted on before the next is asked for. That always ends, and never
  crashes. Reading one never allocates memory, and timing it changes neither the pulse nor its samples.
- **Lost output.** A run that reaches its end has made all of its attempts. It exits with 0 or 1 if the
  system accepted all that it printed, on standard output and standard error, and otherwise with 101.
  That 0 means a patched cell, and 1 none, is only tested.

The proofs stop here:

- They're about the commands that the rig is given, and take it that the rig obeys them.
- They're about the numbers that the fit reads from each pulse. That those are right, and which pulses
  are unreadable, are only tested.
- They start from the options as they were parsed, and don't say what's printed.
- They don't say that a rise is a cell. Debris can pass for one (see Limits).

## What's only tested

- That cells do get patched, and that an abandoned attempt gives the right reason. Whole attempts
  reach each of the thirteen reasons, and keep a cell that opens by itself behind a gigaseal. Some of
  these need faults that `--trouble` doesn't offer, which src/mishaps.tests adds to the simulator.
- When to step or suck harder, and exactly when to give up: the rules for them in NOTES.md.
- The fit. It's compared with a plain least-squares fit of every sample.
- How near a report comes to the simulated cell. Ordinary attempts are held to the figures in
  "Accuracy", and its two worst cases have tests of their own.
- That an attempt under `--deeper-by` has the same pulses, story, report and hold as in a run that was
  given its depth as `--start-depth`, and which runs are refused for starting too deep.
- That a closed cell does reopen, and that a hold's words match what the simulated cell did.
- The grades. A test works them out from the printed numbers alone, for every access up to 101 MΩ.
- All that's printed. That includes the noise row's words about the range, joining a hold's seconds into
  rows, their strongest suction, and the counts of what was usable. A script tries a real full disk and
  a closed pipe on each stream.
- The deadline in real time. The next pulse comes 19.5 ms after a sweep ends, and fitting and deciding
  took about 1 µs on average on one x86-64 server. A script checks the mean, and `--timing` counts
  late pulses.
- That the rest doesn't crash: the simulator, the printing and the counting of pulses. Their
  arithmetic is checked as they run, and a crash there wouldn't withdraw the pipette. Nor does
  Ctrl-C or a closed pipe on standard output, which ends the simulated rig along with the program.

The simulator's numbers are plausible, but none of this has been tried on a real rig or recording.

## The code

src/driver.stet runs an attempt on the ports in src/rig.stet and src/amplifier.stet, which
src/simulator/ provides. It turns each sweep into a reading (src/decay.stet, src/reading.stet), and
src/attempt.stet decides what to do by the rules in src/stages.stet. src/hold.stet does the same for a
hold, whose seconds src/second.stet judges. The claims are worded in the terms of src/terms/,
which has its own copy of the rules' numbers.
