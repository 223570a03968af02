Attempt 1, at x = 0 µm, y = 0 µm
    1.28 s  pipette is 7.14 MΩ, with 7.2 pF cancelled
    4.28 s  hunting from 100 µm, with a baseline of 7.14 MΩ
   14.08 s  contact at 144 µm, where it rose to 7.89 MΩ
   16.08 s  seal stalled at 8.06 MΩ, so sucking at -10 mbar
   18.08 s  seal stalled at 8.90 MΩ, so sucking at -20 mbar
   28.60 s  sealed at 1.17 GΩ
   29.08 s  trimmed the pipette's cancellation to 7.4 pF
   29.12 s  burst of suction at -100 mbar
   29.64 s  the cell is open
  Patched in 30.64 s. Quality: good
    access            15.6 MΩ (good), of which the pipette is 7.14 MΩ
    holding current   -27 pA at -70 mV (good)
    seal              1.43 GΩ
    input resistance  260 MΩ
    cell capacitance  88.5 pF, after cancelling the pipette's 7.4 pF
    noise             1.1 pA RMS
    test pulses       766 taken, 0 clipped, 0 unreadable
  Held for 38 s, with 18 s usable.
    0 to 18 s         usable, access 15.6 MΩ
    18 to 38 s        lost

Patched 1 of 1. Usable for the whole hold: 0.
