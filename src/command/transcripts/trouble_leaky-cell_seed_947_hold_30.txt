Attempt 1, at x = 0 µm, y = 0 µm
    1.24 s  pipette is 6.74 MΩ, with 6.6 pF cancelled
    4.24 s  hunting from 100 µm, with a baseline of 6.74 MΩ
   20.44 s  contact at 176 µm, where it rose to 7.56 MΩ
   22.44 s  seal stalled at 7.89 MΩ, so sucking at -10 mbar
   24.44 s  seal stalled at 10.1 MΩ, so sucking at -20 mbar
   30.60 s  sealed at 1.30 GΩ
   31.08 s  trimmed the pipette's cancellation to 6.8 pF
   31.12 s  burst of suction at -100 mbar
   33.12 s  burst of suction at -140 mbar
   35.12 s  burst of suction at -180 mbar
   37.12 s  burst of suction at -220 mbar
   39.12 s  burst of suction at -260 mbar
   39.64 s  the cell is open
  Patched in 40.64 s. Quality: fair
    access            16.8 MΩ (good), of which the pipette is 6.74 MΩ
    holding current   -300 pA at -70 mV (fair)
    seal              3.63 GΩ
    input resistance  96.0 MΩ
    cell capacitance  84.0 pF, after cancelling the pipette's 6.8 pF
    noise             1.7 pA RMS
    test pulses       1016 taken, 0 clipped, 0 unreadable
  Held for 30 s, with 29 s usable.
    0 to 7 s          usable, access 16.8 MΩ
    7 to 8 s          leaky, access 16.8 MΩ
    8 to 30 s         usable, access 16.8 MΩ

Patched 1 of 1. Usable for the whole hold: 0.
