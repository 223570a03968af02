Attempt 1, at x = 0 µm, y = 0 µm
    1.28 s  pipette is 7.14 MΩ, with 7.2 pF cancelled
  Abandoned after 3.28 s: the amplifier kept clipping.
    test pulses       82 taken, 25 clipped, 0 unreadable

Patched 0 of 1.
