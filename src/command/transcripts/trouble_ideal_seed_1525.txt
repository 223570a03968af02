Attempt 1, at x = 0 µm, y = 0 µm
    1.24 s  pipette is 5.92 MΩ, with 5.8 pF cancelled
    4.24 s  hunting from 100 µm, with a baseline of 5.92 MΩ
   16.44 s  contact at 156 µm, where it rose to 6.52 MΩ
   18.44 s  seal stalled at 6.97 MΩ, so sucking at -10 mbar
   25.52 s  sealed at 1.39 GΩ
   26.00 s  trimmed the pipette's cancellation to 6.1 pF
   26.04 s  burst of suction at -100 mbar
   26.56 s  the cell is open
  Patched in 27.56 s. Quality: fair
    access            25.1 MΩ (fair), of which the pipette is 5.92 MΩ
    holding current   -52 pA at -70 mV (good)
    seal              1.83 GΩ
    input resistance  339 MΩ
    cell capacitance  38.0 pF, after cancelling the pipette's 6.1 pF
    noise             1.4 pA RMS
    test pulses       689 taken, 0 clipped, 0 unreadable

Patched 1 of 1.
