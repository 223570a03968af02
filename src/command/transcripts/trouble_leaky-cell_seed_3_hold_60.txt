Attempt 1, at x = 0 µm, y = 0 µm
    1.20 s  pipette is 6.23 MΩ, with 5.6 pF cancelled
    4.20 s  hunting from 100 µm, with a baseline of 6.23 MΩ
   19.20 s  contact at 170 µm, where it rose to 6.99 MΩ
   21.20 s  seal stalled at 7.08 MΩ, so sucking at -10 mbar
   23.20 s  seal stalled at 7.43 MΩ, so sucking at -20 mbar
   25.20 s  seal stalled at 8.40 MΩ, so sucking at -30 mbar
   38.96 s  sealed at 1.13 GΩ
   39.44 s  trimmed the pipette's cancellation to 5.9 pF
   39.48 s  burst of suction at -100 mbar
   41.48 s  burst of suction at -140 mbar
   43.48 s  burst of suction at -180 mbar
   45.48 s  burst of suction at -220 mbar
   46.00 s  the cell is open
  Patched in 47.00 s. Quality: poor
    access            23.8 MΩ (good), of which the pipette is 6.23 MΩ
    holding current   -507 pA at -70 mV (poor)
    seal              3.72 GΩ
    input resistance  51.6 MΩ
    cell capacitance  67.1 pF, after cancelling the pipette's 5.9 pF
    noise             1.3 pA RMS
    test pulses       1175 taken, 0 clipped, 0 unreadable
  Let go after 20 s, with 0 s usable.
    0 to 20 s         leaky, access 23.8 MΩ

Patched 1 of 1. Usable for the whole hold: 0.
