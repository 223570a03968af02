Attempt 1, at x = 0 µm, y = 0 µm
    1.32 s  pipette is 4.76 MΩ, with 7.1 pF cancelled
    4.40 s  hunting from 100 µm, with a baseline of 4.76 MΩ
   14.88 s  contact at 144 µm, where it rose to 5.28 MΩ
   16.96 s  seal stalled at 5.66 MΩ, so sucking at -10 mbar
   25.12 s  sealed at 2.15 GΩ
   25.72 s  trimmed the pipette's cancellation to 7.4 pF
   25.76 s  burst of suction at -100 mbar
   26.28 s  the cell is open
  Patched in 27.28 s. Quality: good
    access            19.4 MΩ (good), of which the pipette is 4.76 MΩ
    holding current   -46 pA at -70 mV (good)
    seal              2.80 GΩ
    input resistance  299 MΩ
    cell capacitance  58.1 pF, after cancelling the pipette's 7.4 pF
    noise             1.3 pA RMS
    test pulses       682 taken, 9 clipped, 8 unreadable
  Held for 120 s, with 119 s usable.
    0 to 98 s         usable, access 19.4 MΩ
    98 to 99 s        unclear
    99 to 120 s       usable, access 19.4 MΩ

Patched 1 of 1. Usable for the whole hold: 0.
