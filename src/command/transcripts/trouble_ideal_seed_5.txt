Attempt 1, at x = 0 µm, y = 0 µm
    1.20 s  pipette is 6.92 MΩ, with 6.3 pF cancelled
    4.20 s  hunting from 100 µm, with a baseline of 6.92 MΩ
   21.60 s  contact at 182 µm, where it rose to 7.69 MΩ
   23.60 s  seal stalled at 8.31 MΩ, so sucking at -10 mbar
   29.96 s  sealed at 1.60 GΩ
   30.44 s  trimmed the pipette's cancellation to 6.6 pF
   30.48 s  burst of suction at -100 mbar
   32.48 s  burst of suction at -140 mbar
   34.48 s  burst of suction at -180 mbar
   36.48 s  burst of suction at -220 mbar
   38.48 s  burst of suction at -260 mbar
   39.00 s  the cell is open
  Patched in 40.00 s. Quality: good
    access            22.9 MΩ (good), of which the pipette is 6.92 MΩ
    holding current   -11 pA at -70 mV (good)
    seal              4.13 GΩ
    input resistance  181 MΩ
    cell capacitance  78.2 pF, after cancelling the pipette's 6.6 pF
    noise             1.0 pA RMS
    test pulses       1000 taken, 0 clipped, 0 unreadable

Patched 1 of 1.
