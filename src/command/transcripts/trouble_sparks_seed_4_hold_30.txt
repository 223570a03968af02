Attempt 1, at x = 0 µm, y = 0 µm
    1.28 s  pipette is 6.10 MΩ, with 6.9 pF cancelled
    4.36 s  hunting from 100 µm, with a baseline of 6.10 MΩ
   13.56 s  contact at 141 µm, where it rose to 6.76 MΩ
   15.60 s  seal stalled at 7.17 MΩ, so sucking at -10 mbar
   23.72 s  sealed at 1.42 GΩ
   24.20 s  trimmed the pipette's cancellation to 7.1 pF
   24.24 s  burst of suction at -100 mbar
   26.24 s  burst of suction at -140 mbar
   28.24 s  burst of suction at -180 mbar
   28.76 s  the cell is open
  Patched in 29.76 s. Quality: good
    access            17.3 MΩ (good), of which the pipette is 6.10 MΩ
    holding current   -28 pA at -70 mV (good)
    seal              3.81 GΩ
    input resistance  245 MΩ
    cell capacitance  37.7 pF, after cancelling the pipette's 7.1 pF
    noise             1.1 pA RMS
    test pulses       744 taken, 5 clipped, 10 unreadable
  Held for 30 s, with 30 s usable.
    0 to 30 s         usable, access 17.3 MΩ

Patched 1 of 1. Usable for the whole hold: 1.
