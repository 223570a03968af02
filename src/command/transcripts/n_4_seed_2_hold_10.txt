Attempt 1, at x = 0 µm, y = 0 µm
    1.20 s  pipette is 4.52 MΩ, with 6.5 pF cancelled
    4.20 s  hunting from 100 µm, with a baseline of 4.51 MΩ
   20.60 s  contact at 177 µm, where it rose to 5.03 MΩ
   22.60 s  seal stalled at 5.14 MΩ, so sucking at -10 mbar
   24.60 s  seal stalled at 5.72 MΩ, so sucking at -20 mbar
   35.72 s  sealed at 1.17 GΩ
   36.20 s  trimmed the pipette's cancellation to 6.8 pF
   36.24 s  burst of suction at -100 mbar
   38.24 s  burst of suction at -140 mbar
   40.24 s  burst of suction at -180 mbar
   40.76 s  the cell is open
  Patched in 41.76 s. Quality: good
    access            17.0 MΩ (good), of which the pipette is 4.52 MΩ
    holding current   -3 pA at -70 mV (good)
    seal              3.71 GΩ
    input resistance  153 MΩ
    cell capacitance  73.9 pF, after cancelling the pipette's 6.8 pF
    noise             1.0 pA RMS
    test pulses       1044 taken, 0 clipped, 0 unreadable
  Held for 10 s, with 10 s usable.
    0 to 10 s         usable, access 17.0 MΩ

Attempt 2, at x = 50 µm, y = 0 µm
    1.28 s  pipette is 4.12 MΩ, with 4.0 pF cancelled
  Abandoned after 3.60 s: the tip clogged in the tissue.
    test pulses       90 taken, 0 clipped, 0 unreadable

Attempt 3, at x = 100 µm, y = 0 µm
  Abandoned after 1.00 s: the tip was blocked before it left the bath.
    test pulses       25 taken, 0 clipped, 0 unreadable

Attempt 4, at x = 150 µm, y = 0 µm
    1.24 s  pipette is 5.66 MΩ, with 6.1 pF cancelled
    4.24 s  hunting from 100 µm, with a baseline of 5.66 MΩ
   13.04 s  contact at 139 µm, where it rose to 6.26 MΩ
   15.04 s  seal stalled at 6.68 MΩ, so sucking at -10 mbar
   22.32 s  sealed at 1.52 GΩ
   22.80 s  trimmed the pipette's cancellation to 6.4 pF
   22.84 s  burst of suction at -100 mbar
   24.84 s  burst of suction at -140 mbar
   26.84 s  burst of suction at -180 mbar
   28.84 s  burst of suction at -220 mbar
   30.84 s  burst of suction at -260 mbar
   31.36 s  the cell is open
  Patched in 32.36 s. Quality: good
    access            16.1 MΩ (good), of which the pipette is 5.66 MΩ
    holding current   -25 pA at -70 mV (good)
    seal              4.25 GΩ
    input resistance  218 MΩ
    cell capacitance  49.8 pF, after cancelling the pipette's 6.4 pF
    noise             1.5 pA RMS
    test pulses       809 taken, 0 clipped, 0 unreadable
  Held for 10 s, with 10 s usable.
    0 to 10 s         usable, access 16.1 MΩ

Patched 2 of 4. Usable for the whole hold: 2.
