Attempt 1, at x = 0 µm, y = 0 µm
    1.28 s  pipette is 6.10 MΩ, with 6.9 pF cancelled
    4.28 s  hunting from 100 µm, with a baseline of 6.10 MΩ
   15.08 s  contact at 149 µm, where it rose to 6.84 MΩ
   17.08 s  seal stalled at 7.30 MΩ, so sucking at -10 mbar
   24.88 s  sealed at 1.40 GΩ
   25.36 s  trimmed the pipette's cancellation to 7.1 pF
   25.40 s  burst of suction at -100 mbar
   27.40 s  burst of suction at -140 mbar
   29.40 s  burst of suction at -180 mbar
  Abandoned after 30.56 s: the seal was lost.
    test pulses       764 taken, 1 clipped, 0 unreadable

Patched 0 of 1.
