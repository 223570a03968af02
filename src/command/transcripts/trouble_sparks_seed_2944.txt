Attempt 1, at x = 0 µm, y = 0 µm
    1.68 s  pipette is 4.55 MΩ, with 5.4 pF cancelled
    6.04 s  hunting from 100 µm, with a baseline of 4.55 MΩ
   13.16 s  contact at 129 µm, where it rose to 5.11 MΩ
   15.20 s  seal stalled at 5.22 MΩ, so sucking at -10 mbar
   17.28 s  seal stalled at 5.67 MΩ, so sucking at -20 mbar
   19.36 s  seal stalled at 7.23 MΩ, so sucking at -30 mbar
   29.84 s  sealed at 1.34 GΩ
   30.64 s  trimmed the pipette's cancellation to 5.7 pF
   30.68 s  burst of suction at -100 mbar
   32.72 s  burst of suction at -140 mbar
   34.68 s  burst of suction at -180 mbar
   36.72 s  burst of suction at -220 mbar
   38.68 s  burst of suction at -260 mbar
   40.68 s  burst of suction at -300 mbar
   41.20 s  the cell is open
  Patched in 42.68 s. Quality: good
    access            12.1 MΩ (good), of which the pipette is 4.55 MΩ
    holding current   -5 pA at -70 mV (good)
    seal              3.43 GΩ
    input resistance  156 MΩ
    cell capacitance  67.3 pF, after cancelling the pipette's 5.7 pF
    noise             1.6 pA RMS
    test pulses       1067 taken, 19 clipped, 19 unreadable

Patched 1 of 1.
