Attempt 1, at x = 0 µm, y = 0 µm
    1.28 s  pipette is 6.10 MΩ, with 6.9 pF cancelled
    4.28 s  hunting from 100 µm, with a baseline of 6.10 MΩ
   15.08 s  contact at 149 µm, where it rose to 6.84 MΩ
   17.08 s  seal stalled at 7.30 MΩ, so sucking at -10 mbar
   24.88 s  sealed at 1.40 GΩ
   25.36 s  trimmed the pipette's cancellation to 7.1 pF
   25.40 s  burst of suction at -100 mbar
   27.40 s  burst of suction at -140 mbar
   29.40 s  burst of suction at -180 mbar
   29.92 s  the cell is open
  Patched in 30.92 s. Quality: good
    access            17.3 MΩ (good), of which the pipette is 6.10 MΩ
    holding current   -28 pA at -70 mV (good)
    seal              3.85 GΩ
    input resistance  245 MΩ
    cell capacitance  37.7 pF, after cancelling the pipette's 7.1 pF
    noise             1.1 pA RMS
    test pulses       773 taken, 0 clipped, 0 unreadable
  Held for 60 s, with 46 s usable.
    0 to 18 s         usable, access 17.3 MΩ
    18 to 25 s        closed, suction to -180 mbar
    25 to 44 s        usable, access 17.3 MΩ
    44 to 51 s        closed, suction to -180 mbar
    51 to 60 s        usable, access 17.3 MΩ

Patched 1 of 1. Usable for the whole hold: 0.
