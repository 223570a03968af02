Attempt 1, at x = 0 µm, y = 0 µm
    1.28 s  pipette is 7.14 MΩ, with 7.2 pF cancelled
    4.28 s  hunting from 100 µm, with a baseline of 7.14 MΩ
  Abandoned after 44.48 s: no cell was found within the depth limit.
    test pulses       1112 taken, 0 clipped, 0 unreadable

Attempt 2, at x = 50 µm, y = 0 µm
    1.28 s  pipette is 6.53 MΩ, with 4.6 pF cancelled
    5.28 s  hunting from 200 µm, with a baseline of 6.53 MΩ
  Abandoned after 25.48 s: no cell was found within the depth limit.
    test pulses       637 taken, 0 clipped, 0 unreadable

Attempt 3, at x = 100 µm, y = 0 µm
    1.24 s  pipette is 6.48 MΩ, with 7.1 pF cancelled
    6.24 s  hunting from 300 µm, with a baseline of 6.48 MΩ
  Abandoned after 6.44 s: no cell was found within the depth limit.
    test pulses       161 taken, 0 clipped, 0 unreadable

Patched 0 of 3.
