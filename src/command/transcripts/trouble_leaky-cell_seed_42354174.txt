Attempt 1, at x = 0 µm, y = 0 µm
    1.28 s  pipette is 7.45 MΩ, with 4.2 pF cancelled
    4.28 s  hunting from 100 µm, with a baseline of 7.45 MΩ
   16.88 s  contact at 158 µm, where it rose to 8.35 MΩ
   18.88 s  seal stalled at 8.93 MΩ, so sucking at -10 mbar
   26.52 s  sealed at 1.23 GΩ
   27.00 s  trimmed the pipette's cancellation to 4.5 pF
   27.04 s  burst of suction at -100 mbar
   29.04 s  burst of suction at -140 mbar
   31.04 s  burst of suction at -180 mbar
   33.04 s  burst of suction at -220 mbar
   35.04 s  burst of suction at -260 mbar
   35.56 s  the cell is open
  Patched in 36.56 s. Quality: poor
    access            32.0 MΩ (fair), of which the pipette is 7.45 MΩ
    holding current   -910 pA at -70 mV (poor)
    seal              1.74 GΩ
    input resistance  19.3 MΩ
    cell capacitance  27.3 pF, after cancelling the pipette's 4.5 pF
    noise             7.6 pA RMS, on the amplifier's wide range
    test pulses       914 taken, 0 clipped, 0 unreadable

Patched 1 of 1.
