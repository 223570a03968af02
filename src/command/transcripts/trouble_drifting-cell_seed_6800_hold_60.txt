Attempt 1, at x = 0 µm, y = 0 µm
    1.28 s  pipette is 4.40 MΩ, with 5.8 pF cancelled
    4.28 s  hunting from 100 µm, with a baseline of 4.40 MΩ
    9.08 s  contact at 119 µm, where it rose to 4.95 MΩ
   11.08 s  seal stalled at 5.27 MΩ, so sucking at -10 mbar
   19.56 s  sealed at 1.36 GΩ
   20.04 s  trimmed the pipette's cancellation to 6.1 pF
   20.08 s  burst of suction at -100 mbar
   22.08 s  burst of suction at -140 mbar
   24.08 s  burst of suction at -180 mbar
   26.08 s  burst of suction at -220 mbar
   28.08 s  burst of suction at -260 mbar
   30.08 s  burst of suction at -300 mbar
   30.60 s  the cell is open
  Patched in 31.60 s. Quality: good
    access            8.81 MΩ (good), of which the pipette is 4.40 MΩ
    holding current   -16 pA at -70 mV (good)
    seal              3.13 GΩ
    input resistance  307 MΩ
    cell capacitance  94.0 pF, after cancelling the pipette's 6.1 pF
    noise             5.7 pA RMS, on the amplifier's wide range
    test pulses       790 taken, 0 clipped, 0 unreadable
  Let go after 45 s, with 25 s usable.
    0 to 25 s         usable, access 10.4 MΩ
    25 to 45 s        drifted, access 13.2 MΩ

Patched 1 of 1. Usable for the whole hold: 0.
