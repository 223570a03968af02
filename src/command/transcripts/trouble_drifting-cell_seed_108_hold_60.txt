Attempt 1, at x = 0 µm, y = 0 µm
    1.24 s  pipette is 5.09 MΩ, with 5.8 pF cancelled
    4.24 s  hunting from 100 µm, with a baseline of 5.09 MΩ
   14.84 s  contact at 148 µm, where it rose to 5.67 MΩ
   16.84 s  seal stalled at 5.92 MΩ, so sucking at -10 mbar
   18.84 s  seal stalled at 7.63 MΩ, so sucking at -20 mbar
   25.04 s  sealed at 1.30 GΩ
   25.52 s  trimmed the pipette's cancellation to 6.0 pF
   25.56 s  burst of suction at -100 mbar
   27.56 s  burst of suction at -140 mbar
   29.56 s  burst of suction at -180 mbar
   31.56 s  burst of suction at -220 mbar
   32.08 s  the cell is open
  Patched in 33.08 s. Quality: good
    access            11.2 MΩ (good), of which the pipette is 5.09 MΩ
    holding current   -32 pA at -70 mV (good)
    seal              4.08 GΩ
    input resistance  205 MΩ
    cell capacitance  79.1 pF, after cancelling the pipette's 6.0 pF
    noise             1.2 pA RMS
    test pulses       827 taken, 0 clipped, 0 unreadable
  Let go after 45 s, with 25 s usable.
    0 to 25 s         usable, access 13.3 MΩ
    25 to 45 s        drifted, access 16.8 MΩ

Patched 1 of 1. Usable for the whole hold: 0.
