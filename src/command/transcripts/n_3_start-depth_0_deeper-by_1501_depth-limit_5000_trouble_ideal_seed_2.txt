Attempt 1, at x = 0 µm, y = 0 µm
    1.20 s  pipette is 4.52 MΩ, with 6.5 pF cancelled
    3.20 s  hunting from 0 µm, with a baseline of 4.51 MΩ
    8.00 s  contact at 19 µm, where it rose to 5.00 MΩ
   10.00 s  seal stalled at 5.11 MΩ, so sucking at -10 mbar
   12.00 s  seal stalled at 5.66 MΩ, so sucking at -20 mbar
   23.24 s  sealed at 1.20 GΩ
   23.68 s  trimmed the pipette's cancellation to 6.6 pF
   23.72 s  burst of suction at -100 mbar
   25.72 s  burst of suction at -140 mbar
   27.72 s  burst of suction at -180 mbar
   28.24 s  the cell is open
  Patched in 29.24 s. Quality: good
    access            17.1 MΩ (good), of which the pipette is 4.52 MΩ
    holding current   -3 pA at -70 mV (good)
    seal              3.74 GΩ
    input resistance  153 MΩ
    cell capacitance  73.9 pF, after cancelling the pipette's 6.6 pF
    noise             1.0 pA RMS
    test pulses       731 taken, 0 clipped, 0 unreadable

Attempt 2, at x = 50 µm, y = 0 µm
    1.28 s  pipette is 4.12 MΩ, with 4.0 pF cancelled
   18.32 s  hunting from 1501 µm, with a baseline of 4.12 MΩ
   60.92 s  contact at 1709 µm, where it rose to 4.63 MΩ
   62.92 s  seal stalled at 4.90 MΩ, so sucking at -10 mbar
   72.32 s  sealed at 1.25 GΩ
   72.92 s  trimmed the pipette's cancellation to 5.8 pF
   72.96 s  burst of suction at -100 mbar
   74.96 s  burst of suction at -140 mbar
   76.96 s  burst of suction at -180 mbar
   77.48 s  the cell is open
  Patched in 78.48 s. Quality: good
    access            13.2 MΩ (good), of which the pipette is 4.12 MΩ
    holding current   -39 pA at -70 mV (good)
    seal              2.18 GΩ
    input resistance  282 MΩ
    cell capacitance  91.6 pF, after cancelling the pipette's 5.8 pF
    noise             1.3 pA RMS
    test pulses       1962 taken, 0 clipped, 0 unreadable

Attempt 3, at x = 100 µm, y = 0 µm
    1.28 s  pipette is 4.00 MΩ, with 4.5 pF cancelled
   33.32 s  hunting from 3002 µm, with a baseline of 4.00 MΩ
   37.72 s  contact at 3019 µm, where it rose to 4.46 MΩ
   39.72 s  seal stalled at 4.52 MΩ, so sucking at -10 mbar
   41.72 s  seal stalled at 4.74 MΩ, so sucking at -20 mbar
   43.72 s  seal stalled at 5.38 MΩ, so sucking at -30 mbar
   58.00 s  sealed at 1.12 GΩ
   58.60 s  trimmed the pipette's cancellation to 7.7 pF
   58.64 s  burst of suction at -100 mbar
   60.64 s  burst of suction at -140 mbar
   62.64 s  burst of suction at -180 mbar
   64.64 s  burst of suction at -220 mbar
   66.64 s  burst of suction at -260 mbar
   67.16 s  the cell is open
  Patched in 68.16 s. Quality: good
    access            15.3 MΩ (good), of which the pipette is 4.00 MΩ
    holding current   -17 pA at -70 mV (good)
    seal              4.24 GΩ
    input resistance  401 MΩ
    cell capacitance  28.0 pF, after cancelling the pipette's 7.7 pF
    noise             1.8 pA RMS
    test pulses       1704 taken, 0 clipped, 0 unreadable

Patched 3 of 3.
