Attempt 1, at x = 0 µm, y = 0 µm
    1.28 s  pipette is 6.10 MΩ, with 6.9 pF cancelled
    4.28 s  hunting from 100 µm, with a baseline of 6.10 MΩ
   15.08 s  contact at 149 µm, where it rose to 6.84 MΩ
   17.08 s  seal stalled at 7.30 MΩ, so sucking at -10 mbar
   24.88 s  sealed at 1.40 GΩ
   25.36 s  trimmed the pipette's cancellation to 7.1 pF
   25.40 s  burst of suction at -100 mbar
   27.40 s  burst of suction at -140 mbar
   29.40 s  burst of suction at -180 mbar
   29.92 s  the cell is open
  Patched in 30.92 s. Quality: good
    access            17.3 MΩ (good), of which the pipette is 6.10 MΩ
    holding current   -28 pA at -70 mV (good)
    seal              3.85 GΩ
    input resistance  245 MΩ
    cell capacitance  37.7 pF, after cancelling the pipette's 7.1 pF
    noise             1.1 pA RMS
    test pulses       773 taken, 0 clipped, 0 unreadable
  Held for 30 s, with 23 s usable.
    0 to 18 s         usable, access 17.3 MΩ
    18 to 25 s        closed, suction to -180 mbar
    25 to 30 s        usable, access 17.3 MΩ

Attempt 2, at x = 50 µm, y = 0 µm
    1.24 s  pipette is 5.69 MΩ, with 6.3 pF cancelled
    4.76 s  hunting from 150 µm, with a baseline of 5.69 MΩ
   11.16 s  contact at 177 µm, where it rose to 6.39 MΩ
   13.16 s  seal stalled at 6.62 MΩ, so sucking at -10 mbar
   15.16 s  seal stalled at 7.93 MΩ, so sucking at -20 mbar
   22.88 s  sealed at 1.28 GΩ
   23.36 s  trimmed the pipette's cancellation to 6.6 pF
   23.40 s  burst of suction at -100 mbar
   25.40 s  burst of suction at -140 mbar
   25.92 s  the cell is open
  Patched in 26.92 s. Quality: good
    access            21.2 MΩ (good), of which the pipette is 5.69 MΩ
    holding current   -1 pA at -70 mV (good)
    seal              3.85 GΩ
    input resistance  158 MΩ
    cell capacitance  62.0 pF, after cancelling the pipette's 6.6 pF
    noise             1.3 pA RMS
    test pulses       673 taken, 0 clipped, 0 unreadable
  Held for 30 s, with 25 s usable.
    0 to 18 s         usable, access 21.1 MΩ
    18 to 23 s        closed, suction to -140 mbar
    23 to 30 s        usable, access 21.1 MΩ

Patched 2 of 2. Usable for the whole hold: 0.
