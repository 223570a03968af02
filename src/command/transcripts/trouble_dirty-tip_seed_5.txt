Attempt 1, at x = 0 µm, y = 0 µm
    1.20 s  pipette is 6.92 MΩ, with 6.3 pF cancelled
    4.20 s  hunting from 100 µm, with a baseline of 6.92 MΩ
   21.60 s  contact at 182 µm, where it rose to 7.69 MΩ
   23.60 s  seal stalled at 8.30 MΩ, so sucking at -10 mbar
   31.60 s  seal stalled at 131 MΩ, so sucking at -20 mbar
   33.60 s  seal stalled at 132 MΩ, so sucking at -30 mbar
   35.60 s  seal stalled at 131 MΩ, so sucking at -40 mbar
   37.60 s  seal stalled at 131 MΩ, so sucking at -50 mbar
   39.60 s  seal stalled at 131 MΩ, so sucking at -60 mbar
  Abandoned after 81.60 s: no gigaseal formed.
    test pulses       2040 taken, 0 clipped, 0 unreadable

Patched 0 of 1.
