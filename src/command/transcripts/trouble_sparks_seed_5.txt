Attempt 1, at x = 0 µm, y = 0 µm
    1.24 s  pipette is 6.92 MΩ, with 6.3 pF cancelled
    4.36 s  hunting from 100 µm, with a baseline of 6.92 MΩ
   12.36 s  contact at 135 µm, where it rose to 7.71 MΩ
   14.44 s  seal stalled at 8.37 MΩ, so sucking at -10 mbar
   20.84 s  sealed at 1.56 GΩ
   21.32 s  trimmed the pipette's cancellation to 6.5 pF
   21.40 s  burst of suction at -100 mbar
   23.36 s  burst of suction at -140 mbar
   25.36 s  burst of suction at -180 mbar
   27.36 s  burst of suction at -220 mbar
   29.36 s  burst of suction at -260 mbar
   29.88 s  the cell is open
  Patched in 31.56 s. Quality: good
    access            22.9 MΩ (good), of which the pipette is 6.92 MΩ
    holding current   -11 pA at -70 mV (good)
    seal              4.15 GΩ
    input resistance  181 MΩ
    cell capacitance  78.2 pF, after cancelling the pipette's 6.5 pF
    noise             1.0 pA RMS
    test pulses       789 taken, 13 clipped, 11 unreadable

Patched 1 of 1.
