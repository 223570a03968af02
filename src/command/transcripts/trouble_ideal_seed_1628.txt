Attempt 1, at x = 0 µm, y = 0 µm
    1.28 s  pipette is 6.62 MΩ, with 5.7 pF cancelled
    4.28 s  hunting from 100 µm, with a baseline of 6.62 MΩ
    8.84 s  contact at 116 µm, where it rose to 7.45 MΩ
   10.84 s  seal stalled at 7.75 MΩ, so sucking at -10 mbar
   12.84 s  seal stalled at 9.62 MΩ, so sucking at -20 mbar
   19.72 s  sealed at 1.25 GΩ
   20.16 s  trimmed the pipette's cancellation to 5.9 pF
   20.20 s  burst of suction at -100 mbar
   20.72 s  the cell is open
  Patched in 21.72 s. Quality: good
    access            25.0 MΩ (good), of which the pipette is 6.62 MΩ
    holding current   -30 pA at -70 mV (good)
    seal              1.50 GΩ
    input resistance  267 MΩ
    cell capacitance  69.3 pF, after cancelling the pipette's 5.9 pF
    noise             1.8 pA RMS
    test pulses       543 taken, 0 clipped, 0 unreadable

Patched 1 of 1.
