Attempt 1, at x = 0 µm, y = 0 µm
    1.24 s  pipette is 6.01 MΩ, with 6.2 pF cancelled
    4.24 s  hunting from 100 µm, with a baseline of 6.01 MΩ
   10.84 s  contact at 128 µm, where it rose to 6.65 MΩ
   12.84 s  seal stalled at 6.88 MΩ, so sucking at -10 mbar
   14.84 s  seal stalled at 8.35 MΩ, so sucking at -20 mbar
   21.80 s  sealed at 1.26 GΩ
   22.28 s  trimmed the pipette's cancellation to 6.5 pF
   22.32 s  burst of suction at -100 mbar
   24.32 s  burst of suction at -140 mbar
   26.32 s  burst of suction at -180 mbar
   26.84 s  the cell is open
  Patched in 27.84 s. Quality: good
    access            19.9 MΩ (good), of which the pipette is 6.01 MΩ
    holding current   -72 pA at -70 mV (good)
    seal              4.78 GΩ
    input resistance  175 MΩ
    cell capacitance  68.6 pF, after cancelling the pipette's 6.5 pF
    noise             1.5 pA RMS
    test pulses       696 taken, 0 clipped, 0 unreadable

Attempt 2, at x = 50 µm, y = 0 µm
    1.32 s  pipette is 4.95 MΩ, with 7.2 pF cancelled
    4.32 s  hunting from 100 µm, with a baseline of 4.95 MΩ
    8.72 s  contact at 117 µm, where it rose to 5.48 MΩ
   10.72 s  seal stalled at 5.60 MΩ, so sucking at -10 mbar
   12.72 s  seal stalled at 6.19 MΩ, so sucking at -20 mbar
   24.08 s  sealed at 1.15 GΩ
   24.56 s  trimmed the pipette's cancellation to 7.5 pF
   24.60 s  burst of suction at -100 mbar
   26.60 s  burst of suction at -140 mbar
   28.60 s  burst of suction at -180 mbar
   30.60 s  burst of suction at -220 mbar
   31.12 s  the cell is open
  Patched in 32.12 s. Quality: good
    access            14.1 MΩ (good), of which the pipette is 4.95 MΩ
    holding current   -38 pA at -70 mV (good)
    seal              3.63 GΩ
    input resistance  325 MΩ
    cell capacitance  61.3 pF, after cancelling the pipette's 7.5 pF
    noise             1.3 pA RMS
    test pulses       803 taken, 0 clipped, 0 unreadable

Patched 2 of 2.
