Attempt 1, at x = 0 µm, y = 0 µm
    1.28 s  pipette is 5.41 MΩ, with 6.6 pF cancelled
    4.28 s  hunting from 100 µm, with a baseline of 5.41 MΩ
    9.08 s  contact at 119 µm, where it rose to 6.05 MΩ
   11.08 s  seal stalled at 6.13 MΩ, so sucking at -10 mbar
   13.08 s  seal stalled at 6.42 MΩ, so sucking at -20 mbar
   15.08 s  seal stalled at 7.22 MΩ, so sucking at -30 mbar
   29.72 s  sealed at 1.08 GΩ
   30.20 s  trimmed the pipette's cancellation to 6.8 pF
   30.24 s  burst of suction at -100 mbar
   32.24 s  burst of suction at -140 mbar
   32.76 s  the cell is open
  Patched in 33.76 s. Quality: poor
    access            19.8 MΩ (good), of which the pipette is 5.41 MΩ
    holding current   -894 pA at -70 mV (poor)
    seal              1.76 GΩ
    input resistance  31.9 MΩ
    cell capacitance  70.9 pF, after cancelling the pipette's 6.8 pF
    noise             6.2 pA RMS, on the amplifier's wide range
    test pulses       844 taken, 0 clipped, 0 unreadable

Patched 1 of 1.
