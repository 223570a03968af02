Attempt 1, at x = 0 µm, y = 0 µm
    1.20 s  pipette is 6.92 MΩ, with 6.3 pF cancelled
    3.60 s  hunting from 40 µm, with a baseline of 6.92 MΩ
   13.60 s  contact at 85 µm, where it rose to 7.64 MΩ
   15.60 s  seal stalled at 8.21 MΩ, so sucking at -10 mbar
   22.00 s  sealed at 1.49 GΩ
   22.44 s  trimmed the pipette's cancellation to 6.5 pF
   22.48 s  burst of suction at -100 mbar
   24.48 s  burst of suction at -140 mbar
   26.48 s  burst of suction at -180 mbar
   28.48 s  burst of suction at -220 mbar
   30.48 s  burst of suction at -260 mbar
   31.00 s  the cell is open
  Patched in 32.00 s. Quality: good
    access            22.9 MΩ (good), of which the pipette is 6.92 MΩ
    holding current   -11 pA at -70 mV (good)
    seal              4.20 GΩ
    input resistance  181 MΩ
    cell capacitance  78.2 pF, after cancelling the pipette's 6.5 pF
    noise             1.0 pA RMS
    test pulses       800 taken, 0 clipped, 0 unreadable

Attempt 2, at x = 50 µm, y = 0 µm
    1.20 s  pipette is 4.82 MΩ, with 7.7 pF cancelled
    4.20 s  hunting from 100 µm, with a baseline of 4.82 MΩ
   41.00 s  contact at 279 µm, where it rose to 5.39 MΩ
   43.00 s  seal stalled at 5.45 MΩ, so sucking at -10 mbar
   45.00 s  seal stalled at 5.69 MΩ, so sucking at -20 mbar
   47.00 s  seal stalled at 6.31 MΩ, so sucking at -30 mbar
   49.00 s  seal stalled at 7.99 MΩ, so sucking at -40 mbar
   61.08 s  sealed at 1.06 GΩ
   61.56 s  trimmed the pipette's cancellation to 8.1 pF
   61.60 s  burst of suction at -100 mbar
   63.60 s  burst of suction at -140 mbar
   65.60 s  burst of suction at -180 mbar
   67.60 s  burst of suction at -220 mbar
   69.60 s  burst of suction at -260 mbar
   70.12 s  the cell is open
  Patched in 71.12 s. Quality: good
    access            13.4 MΩ (good), of which the pipette is 4.82 MΩ
    holding current   -38 pA at -70 mV (good)
    seal              1.99 GΩ
    input resistance  282 MΩ
    cell capacitance  67.5 pF, after cancelling the pipette's 8.1 pF
    noise             1.7 pA RMS
    test pulses       1778 taken, 0 clipped, 0 unreadable

Attempt 3, at x = 100 µm, y = 0 µm
    1.28 s  pipette is 4.01 MΩ, with 5.0 pF cancelled
    4.88 s  hunting from 160 µm, with a baseline of 4.01 MΩ
   10.08 s  contact at 181 µm, where it rose to 4.46 MΩ
   12.08 s  seal stalled at 4.57 MΩ, so sucking at -10 mbar
   14.08 s  seal stalled at 5.12 MΩ, so sucking at -20 mbar
   25.76 s  sealed at 1.09 GΩ
   26.24 s  trimmed the pipette's cancellation to 5.2 pF
   26.28 s  burst of suction at -100 mbar
   28.28 s  burst of suction at -140 mbar
   28.80 s  the cell is open
  Patched in 29.80 s. Quality: good
    access            8.56 MΩ (good), of which the pipette is 4.01 MΩ
    holding current   -39 pA at -70 mV (good)
    seal              1.57 GΩ
    input resistance  366 MΩ
    cell capacitance  67.3 pF, after cancelling the pipette's 5.2 pF
    noise             5.1 pA RMS, on the amplifier's wide range
    test pulses       745 taken, 0 clipped, 0 unreadable

Attempt 4, at x = 150 µm, y = 0 µm
    1.32 s  pipette is 5.41 MΩ, with 4.7 pF cancelled
    5.52 s  hunting from 220 µm, with a baseline of 5.41 MΩ
  Abandoned after 21.72 s: no cell was found within the depth limit.
    test pulses       543 taken, 0 clipped, 0 unreadable

Patched 3 of 4.
