Attempt 1, at x = 0 µm, y = 0 µm
    1.20 s  pipette is 6.92 MΩ, with 6.3 pF cancelled
    4.20 s  hunting from 100 µm, with a baseline of 6.92 MΩ
   10.40 s  contact at 126 µm, where it rose to 7.70 MΩ
   12.40 s  seal stalled at 8.32 MΩ, so sucking at -10 mbar
   18.72 s  sealed at 1.55 GΩ
   19.20 s  trimmed the pipette's cancellation to 6.5 pF
   19.24 s  burst of suction at -100 mbar
   21.24 s  burst of suction at -140 mbar
   23.24 s  burst of suction at -180 mbar
   25.24 s  burst of suction at -220 mbar
   27.24 s  burst of suction at -260 mbar
   29.24 s  burst of suction at -300 mbar
   31.24 s  burst of suction at -340 mbar
  Abandoned after 33.20 s: the membrane wouldn't open.
    test pulses       830 taken, 0 clipped, 0 unreadable

Patched 0 of 1.
