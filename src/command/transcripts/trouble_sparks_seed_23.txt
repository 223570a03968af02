Attempt 1, at x = 0 µm, y = 0 µm
    1.32 s  pipette is 4.05 MΩ, with 7.8 pF cancelled
    4.32 s  hunting from 100 µm, with a baseline of 4.05 MΩ
   11.76 s  contact at 132 µm, where it rose to 4.54 MΩ
   13.84 s  seal stalled at 4.59 MΩ, so sucking at -10 mbar
   15.84 s  seal stalled at 4.79 MΩ, so sucking at -20 mbar
   18.00 s  seal stalled at 5.33 MΩ, so sucking at -30 mbar
   20.04 s  seal stalled at 6.79 MΩ, so sucking at -40 mbar
   32.24 s  sealed at 1.10 GΩ
   32.72 s  trimmed the pipette's cancellation to 8.0 pF
   32.76 s  burst of suction at -100 mbar
   34.76 s  burst of suction at -140 mbar
   36.76 s  burst of suction at -180 mbar
   38.76 s  burst of suction at -220 mbar
   39.28 s  the cell is open
  Patched in 40.28 s. Quality: good
    access            9.18 MΩ (good), of which the pipette is 4.05 MΩ
    holding current   -32 pA at -70 mV (good)
    seal              2.70 GΩ
    input resistance  334 MΩ
    cell capacitance  81.0 pF, after cancelling the pipette's 8.0 pF
    noise             1.1 pA RMS
    test pulses       1007 taken, 12 clipped, 9 unreadable

Patched 1 of 1.
