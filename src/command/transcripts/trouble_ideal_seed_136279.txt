Attempt 1, at x = 0 µm, y = 0 µm
    1.20 s  pipette is 4.23 MΩ, with 6.9 pF cancelled
    4.20 s  hunting from 100 µm, with a baseline of 4.23 MΩ
    9.80 s  contact at 123 µm, where it rose to 4.72 MΩ
   11.80 s  seal stalled at 4.84 MΩ, so sucking at -10 mbar
   13.80 s  seal stalled at 5.48 MΩ, so sucking at -20 mbar
   24.00 s  sealed at 1.22 GΩ
   24.48 s  trimmed the pipette's cancellation to 7.2 pF
   24.52 s  burst of suction at -100 mbar
   25.04 s  the cell is open
  Patched in 26.04 s. Quality: good
    access            8.54 MΩ (good), of which the pipette is 4.23 MΩ
    holding current   -46 pA at -70 mV (good)
    seal              1.50 GΩ
    input resistance  318 MΩ
    cell capacitance  64.4 pF, after cancelling the pipette's 7.2 pF
    noise             6.6 pA RMS, on the amplifier's wide range
    test pulses       651 taken, 0 clipped, 0 unreadable

Patched 1 of 1.
