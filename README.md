# autopatch

To record a neuron, a researcher seals a tiny glass pipette against it and then opens the membrane
under the tip. This is called patching, and it takes patience and spoils many pipettes. autopatch does
that job by itself, on a simulated rig and in simulated tissue. It doesn't drive a real rig.

It sends a small electrical test pulse 25 times a second, and works out a resistance and a capacitance
from each. From those it chooses when to move, suck, wait or give up. Each attempt ends with a quality
report or a reason for abandoning it. It can then hold the cell, and say which seconds of the recording
are usable. Time is simulated, so an attempt takes milliseconds.

## Running it

Build the program, and make one attempt in which nothing goes wrong:

    stet build -o tmp/autopatch
    tmp/autopatch --trouble ideal --seed 5

It prints the story of the attempt, and then its report:

    Attempt 1, at x = 0 µm, y = 0 µm
        1.20 s  pipette is 6.92 MΩ, with 6.3 pF cancelled
        4.20 s  hunting from 100 µm, with a baseline of 6.92 MΩ
       21.60 s  contact at 182 µm, where it rose to 7.69 MΩ
       23.60 s  seal stalled at 8.31 MΩ, so sucking at -10 mbar
       29.96 s  sealed at 1.60 GΩ
       30.44 s  trimmed the pipette's cancellation to 6.6 pF
       30.48 s  burst of suction at -100 mbar
       32.48 s  burst of suction at -140 mbar
       34.48 s  burst of suction at -180 mbar
       36.48 s  burst of suction at -220 mbar
       38.48 s  burst of suction at -260 mbar
       39.00 s  the cell is open
      Patched in 40.00 s. Quality: good
        access            22.9 MΩ (good), of which the pipette is 6.92 MΩ
        holding current   -11 pA at -70 mV (good)
        seal              4.13 GΩ
        input resistance  181 MΩ
        cell capacitance  78.2 pF, after cancelling the pipette's 6.6 pF
        noise             1.0 pA RMS
        test pulses       1000 taken, 0 clipped, 0 unreadable

    Patched 1 of 1.

The same options always give the same attempts, and `--seed` chooses others. Here are more to try:

    tmp/autopatch --attempts 10                        # with trouble left to chance
    tmp/autopatch --trouble fragile-seal               # --help lists the troubles
    tmp/autopatch --start-depth 50 --depth-limit 80    # in µm below the surface
    tmp/autopatch --attempts 4 --deeper-by 50          # each attempt starts deeper
    tmp/autopatch --csv > tmp/pulses.csv               # every pulse, for plotting
    tmp/autopatch --attempts 100 --timing              # how long the fits really take

It exits with 0 if it patched a cell, 1 if every attempt was abandoned, and 2 for a wrong option. If
any of its standard output or standard error can't be written, it goes on to its end and then exits
with 101, whether or not it patched a cell. But a closed pipe on standard output ends it at once,
with 141.

## Reading a report

| Row | What it gives |
|-|-|
| access | The resistance between the amplifier and the inside of the cell, including the pipette's own. If it's high, the cell's voltage strays from the one that's asked for. |
| holding current | The current that keeps the cell at -70 mV. If it's large, the cell or its seal leaks. |
| seal | The resistance between the glass and the membrane, just before the cell opened. Higher is better. |
| input resistance | The resistance of the cell's membrane, with the seal's leak included. |
| cell capacitance | The capacitance of the cell's membrane, without the pipette's. A larger cell has more. |
| noise | How much the recorded current varies by chance. |
| test pulses | How many pulses the attempt made, and how many of those it couldn't use. |

Each measurement is the median of 25 pulses. The access and the holding current are graded as they're
printed, and the report's quality is the worse of those two grades. A poor cell still counts as patched.

| Grade | Access | Holding current, either way |
|-|-|-|
| good | up to 25.0 MΩ | up to 100 pA |
| fair | up to 40.0 MΩ | up to 300 pA |
| poor | more | more |

A low access or a large leak can need the amplifier's wide range, which is four times as noisy. If 13 or
more of a report's 25 pulses were made on it, the noise row says so, as in "6.6 pA RMS, on the
amplifier's wide range". The number is as it was measured.

## Troubles

A *trouble* is the one thing that the simulator makes wrong in an attempt. The code that does the
patching isn't told which it is, and has only its pulses to go by. `--trouble NAME` gives every attempt
the same one. Without that option, about half of the attempts are ideal, and the rest get a trouble by
chance. Chance never picks the last three, which only show in a hold.

| Trouble | What's wrong |
|-|-|
| ideal | Nothing is wrong. |
| broken-tip | The tip was chipped when it was made. |
| blocked-tip | There's dirt in the tip. |
| clog | Tissue plugs the tip on the way down. |
| no-cell | There's no cell on the pipette's path. |
| debris | Things brush past the tip, and raise its resistance for a moment. |
| dirty-tip | The tip touches a cell, but can't seal. |
| tough-membrane | No suction opens the cell. |
| fragile-seal | The suction that should open the cell tears the seal. |
| leaky-cell | The cell opens, but is unhealthy. |
| sparks | Static spoils some pulses. |
| static-storm | In the tissue, static clips every pulse. |
| resealing-cell | The membrane closes again, 20 s after each opening. |
| drifting-cell | Once the cell has been open for 20 s, its access rises evenly by half over 16 s. |
| dying-cell | Once the cell has been open for 20 s, it's gone and the seal is torn. |

## The stages

Each test pulse is a step of 10 mV. A pulse is *clipped* if its current goes beyond the amplifier's
range, and *unreadable* if it can't be fitted. Any other is *clean*. A pulse *shows an open cell* if it
charges 5 pF or more behind the tip. The *baseline* is the pipette's resistance in the tissue before it
touches a cell, and a *gigaseal* is a seal of 1 GΩ or more.

An attempt goes through these stages in order. Each is passed only by clean pulses in a row.

| Stage | What it does | Passed by |
|-|-|-|
| bath | Zeroes the electrode and cancels the pipette's capacitance, at 200 mbar | 25 pulses of 3 to 9 MΩ, with at most 10 pA and 0.3 pF left |
| descent | Goes down to the start depth, at 800 mbar | 25 pulses there, from 80% to 115% of the bath's resistance |
| hunt | Steps down 1 µm at a time at 30 mbar, and stands still for a rise | 25 pulses from 110% to 200% of the descent's baseline |
| seal | Waits while the seal grows, and sucks harder when it stalls | 25 pulses of 1 GΩ or more, with no open cell |
| cancel | Trims the cancellation | 10 pulses with at most 0.1 pF left, and 500 MΩ or more or an open cell |
| opening | Gives ever stronger bursts of suction | 10 pulses that charge a cell of 5 pF or more |
| assessment | Measures the cell | 25 more of those |

"Sealed at" gives the seal with which that stage was passed. A report gives the one that the cell
opened behind, which is usually tighter.

## Comparing layers

`--deeper-by MICRONS` starts each attempt's hunt 0 to 20,000 µm deeper than the one before.

    tmp/autopatch -n 4 --start-depth 40 --deeper-by 60

hunts from 40, 100, 160 and 220 µm. Every attempt counts, even one that's abandoned in the bath, and
where it found its cell makes no difference to the next. The sites start again after 400 attempts,
but the depths don't. The simulated cells are alike at every depth (see "Limits").

All the attempts have the same `--depth-limit`, which is 300 µm by default, so later ones have less
room to hunt in. If the last would start beyond it, the whole run is refused as a wrong option, before
a pipette is spent.

## Holding a cell

`--hold SECONDS` keeps each patched cell for 1 to 3600 s after its report, at -70 mV and without
moving. The test pulses go on, in a CSV stage named `hold`.

    tmp/autopatch --trouble resealing-cell --seed 4 --hold 30

adds these lines to the report:

      Held for 30 s, with 23 s usable.
        0 to 18 s         usable, access 17.3 MΩ
        18 to 25 s        closed, suction to -180 mbar
        25 to 30 s        usable, access 17.3 MΩ

A row gives the median access of its last second, and its strongest suction. An even count's median is
the greater middle value. The run's last line then counts the cells that were usable for the whole
hold.

Each second gets the first word that fits its 25 pulses. Only clean ones count. The counts for `leaky`
and `drifted` are separate, and each adds both directions together.

| Word | When |
|-|-|
| unclear | Fewer than 20 are clean |
| lost | Any shows no open cell and reads below 500 MΩ |
| closed | Any shows no open cell |
| leaky | More than 5 have a holding current beyond 300 pA, either way |
| drifted | More than 5 have an access more than 20% above or below the report's |
| usable | Otherwise |

After the 2nd, 4th, … 14th closed second in a row, the next begins with a burst of 10 pulses, at 100,
140, … 340 mbar of suction. After 20 seconds in a row that aren't usable, the cell is let go. It counts
as patched however its hold goes.

## The CSV

`--csv` prints a header and then a row for each test pulse. The story moves to standard error.

| Column | What it gives |
|-|-|
| attempt | The attempt's number, from 1. |
| ms | The simulated time since that attempt began. Each pulse adds 40. |
| stage | The stage that the pulse was made in, or `hold`. |
| depth_um | The tip's depth in µm. It's negative in the bath, above the tissue. |
| pressure_mbar | The pressure in the pipette. Suction is negative. |
| holding_uv | The voltage that the pipette was held at, in µV. |
| range | The amplifier's range, which is `wide` or `narrow`. |
| pulse | Whether it was `clean`, `clipped` or `unreadable`. Only a clean one has the next four columns. |
| resistance_kohm | The whole resistance in kΩ, once the current had settled. |
| uncancelled_ff | How much of the pipette's capacitance was left to cancel, in fF. It's negative if too much was cancelled. |
| access_kohm | The access in kΩ. It's empty unless the pulse charged a membrane behind the tip. |
| cell_ff | That membrane's capacitance in fF. It's empty when the access is. |

## Accuracy

These figures come from surveys that compared reports with the simulated cell. They hold for nearly all
attempts, but noise allows no sure bound.

- **Access** is within 4%.
- **Capacitance** is within 6%. The worst that has been seen is 7.4% high:
  `--trouble leaky-cell --seed 42354174` reports 27.3 pF for a cell of 25.41.
- **The seal** is within 7% of the simulated seal during its 25 pulses. Their middle is about half a
  second before the cell opens, so a seal that's still tightening fast reads low. Against the simulated
  seal as the cell opened, a report is from 45% below to 7% above, and three in four of 65,000 ideal
  cells were within 4%. The worst that has been seen on the high side is 8.6%:
  `--trouble ideal --seed 17864200` reports 5.36 GΩ for a seal of 4.93.

## Limits

- **A simulated cell doesn't depend on its depth,** so "Comparing layers" compares only chance.
- **A start near the depth limit rarely finds a cell.** `--trouble ideal -n 300` patches 157 from a
  `--start-depth` of 250 µm, 42 from 280, and none from 286.
- **Input resistance includes the seal's leak, and can be a third low.**
  `--trouble ideal --seed 64865185` reports 332 MΩ for a cell of 499.
- **A usable second may have a brief fault in it.** Up to 5 of its pulses may be clipped or unreadable,
  5 more beyond the limit on holding current, and another 5 beyond the limit on access.
- **Debris that stays on the tip may pass for contact,** since resistance alone can't tell it from a
  cell. It then gets 58 s of suction, and the attempt is abandoned because no gigaseal formed.
- **A tip that breaks at -70 mV may be reported as clipping,** since it can saturate the amplifier.
  It gets no more suction. So if "the amplifier kept clipping" once a seal had begun to form, look at
  the tip. In a hold, such a tip gives `unclear` seconds.
- **Very rarely, a broken tip ends as "kept clipping" in the bath too,** as it does with
  `--trouble broken-tip --seed 3182583`.
- **Static that breaks up the bursts can end as "wouldn't open",** though the cell could have been
  opened. `--trouble sparks --seed 230533` does that.

## What's proved

The compiler proves these for every run, whatever the amplifier records. "Where the proofs stop", below,
says what they take for granted.

### The three safety rules

1. **Suction begins only after a sustained rise in resistance shows contact.** That rise is 25 clean
   pulses in a row in the hunt, each at least 10% above the baseline, and all at the depth where the
   pipette still is.
2. **The pipette never moves sideways inside tissue, or beyond its depth limit.** That's the limit that
   the user gave.
3. **A clipped test pulse never counts as evidence for moving to the next stage.** Nor does an
   unreadable one. A pulse counts as clipped exactly when one of its samples is at the converter's
   limit.

### Moving

- An attempt's start depth is `--start-depth`, plus `--deeper-by` for each attempt before it, however
  those ended. Once the options are accepted, working it out never crashes.
- The baseline is the median of 25 clean pulses in a row at the start depth, taken before the rise that
  shows contact. It never changes afterwards. That the hunt then begins there is only tested.
- The hunt moves 1 µm at a time, and never straight after a pulse that's 10% or more above the baseline.
- From contact until it's withdrawn, the pipette doesn't move at all.
- After a pulse that isn't clean, the next is made at the same depth and without suction.

### Pressure

- Until contact, each pulse is made at the pressure in the table of stages. After contact, the pressure
  is never positive.
- Suction is at most 60 mbar to seal and 340 to open. There's none in the table's other stages, or
  straight after a pulse that shows an open cell. That the opening's suction comes in short bursts, from
  the weakest up, is only tested.
- There's no suction to seal if any of the latest 25 pulses read less than 5% above the baseline.
  There's none to open unless the latest read 500 MΩ or more.

### Stages and reports

- No stage is skipped. Unless the attempt has been abandoned, each is passed exactly when the table's
  last column says, by clean pulses in a row that were all taken in that stage and at one depth.
- A report has the medians of the assessment's 25 pulses, which were made at -70 mV, and the range that
  13 or more of them were made on. The pipette's resistance is the median of the pulses that passed the
  bath.
- A report's seal is the median of the latest 25 pulses before the assessment that were clean and showed
  no open cell. There are always 25, and each either read a gigaseal in the seal stage or came after
  that stage was passed.
- The electrode is zeroed only in the bath. The cancellation changes only there and in the cancel stage.

### Holds

- A hold is made exactly when `--hold` was given and the cell was patched. It never moves the pipette or
  changes the report. Its pulses are made at -70 mV, with the report's cancellation.
- Each second gets the word that the table of words gives for its own 25 pulses. So it's usable exactly
  when it has at least 20 clean pulses, which all show an open cell, and at most 5 of them are beyond
  each of that table's two limits. Those few may be far beyond.
- A hold sucks only straight after a clean pulse that read 500 MΩ or more and showed no open cell. Apart
  from that, its bursts are exactly as "Holding a cell" says, with no pressure between them.
- A hold ends exactly when its time is up, or when 20 seconds in a row weren't usable.

### Ending

- An attempt can't go on making pulses forever. But the proved limit is loose: it allows a minute for
  each stage and each µm, which comes to hours.
- After the last pulse, the pressure goes off, and then the pipette comes out of the tissue.
- "No cell" is the reason for giving up only at the depth limit. "No gigaseal" needs 60 s of sealing,
  "wouldn't open" 14 s of opening, and "never settled" 30 s at a standstill.
- Any other reason needs a second at a standstill, ending in a pulse that doesn't help to pass the
  stage. That one bad pulse isn't enough, and that each stage gets its whole time, are only tested.

### The program itself

- Each pulse is read and acted on before the next is asked for. That always ends, and never crashes.
  Reading a pulse never allocates memory, and timing it changes neither the pulse nor its samples.
- A run that reaches its end has made all of its attempts.
- It then exits with 0 or 1 if the system accepted all that it printed, on standard output and standard
  error, and otherwise with 101. That 0 means a patched cell, and 1 none, is only tested.

### Where the proofs stop

- They're about the commands that the rig is given, and take it that the rig obeys them.
- They're about the numbers that the fit reads from each pulse. That those are right, and which pulses
  are unreadable, are only tested.
- They start from the options as they were parsed, and don't say what's printed.
- They don't say that a rise is a cell. Debris can pass for one (see "Limits").

## What's only tested

- **Patching.** Tests show that cells do get patched, and that an abandoned attempt gives the right
  reason. Whole attempts reach each of the thirteen reasons, and keep a cell that opens by itself behind
  a gigaseal. Some of these need faults that `--trouble` doesn't offer, which src/mishaps.tests adds to
  the simulator.
- **The controller's choices.** NOTES.md says when to step or suck harder, and exactly when to give up.
  Tests check those rules.
- **The fit** is compared with a plain least-squares fit of every sample.
- **Accuracy.** Reports are compared with the simulated cell. Ordinary attempts are held to the figures
  in "Accuracy", and its two worst cases have tests of their own.
- **`--deeper-by`.** Tests show that an attempt has the same pulses, story, report and hold as in a run
  that was given its depth as `--start-depth`. They also check which runs are refused for starting too
  deep.
- **Holds.** Tests show that a closed cell does reopen, and that a hold's words match what the simulated
  cell did.
- **The grades** are worked out again from the printed numbers alone, for every access up to 101 MΩ.
- **All that's printed** is only tested. That includes the noise row's words about the range, joining a
  hold's seconds into rows, their strongest suction, and the counts of what was usable. A script tries a
  real full disk and a closed pipe on each stream.
- **The deadline in real time.** The next pulse comes 19.5 ms after one has been recorded, and fitting
  and deciding took about 1 µs on average on one x86-64 server. A script checks the mean, and `--timing`
  counts late pulses.
- **Crashes elsewhere.** The simulator, the printing and the counting of pulses aren't proved never to
  crash. Their arithmetic is checked as they run, and a crash there wouldn't withdraw the pipette. Nor
  does Ctrl-C or a closed pipe on standard output, which ends the simulated rig along with the program.

The simulator's numbers are plausible, but none of this has been tried on a real rig or recording.

## The code

| To find | Look in src/ at |
|-|-|
| The run, its options and each attempt's place | main.stet, options.stet and plans.stet |
| The only code that commands the rig | driver.stet, which uses the ports in rig.stet and amplifier.stet |
| How a pulse is set up, fitted and read | pulse.stet, decay.stet and reading.stet |
| What an attempt does next | attempt.stet, by the rules in stages.stet, suction.stet and tuning.stet |
| A report and its grades | quality.stet |
| What a hold does next, and its words | hold.stet and second.stet |
| What's printed | story.stet, pulse_log.stet for the CSV, stopwatch.stet for `--timing`, and output.stet |
| The simulated rig, tissue and troubles | simulator/ |
| The terms that the claims are worded in | terms/, which has its own copy of the rules' numbers |

Each module's tests are beside it. src/driver.tests and src/mishaps.tests run whole attempts.
src/command/ tests the whole command, with a file for each subject, and keeps the exact output that it
expects in transcripts/. The scripts in test/ run the built program at full size. To check a change,
run:

    stet prove --thorough
    stet test --thorough --scripts
