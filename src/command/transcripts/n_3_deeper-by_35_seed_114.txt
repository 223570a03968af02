Attempt 1, at x = 0 µm, y = 0 µm
    1.28 s  pipette is 4.90 MΩ, with 7.6 pF cancelled
    4.28 s  hunting from 100 µm, with a baseline of 4.90 MΩ
   16.68 s  contact at 157 µm, where it rose to 5.49 MΩ
   18.68 s  seal stalled at 5.68 MΩ, so sucking at -10 mbar
   20.68 s  seal stalled at 6.75 MΩ, so sucking at -20 mbar
   28.92 s  sealed at 1.22 GΩ
   29.40 s  trimmed the pipette's cancellation to 7.9 pF
   29.44 s  burst of suction at -100 mbar
   29.96 s  the cell is open
  Patched in 30.96 s. Quality: good
    access            15.7 MΩ (good), of which the pipette is 4.90 MΩ
    holding current   -64 pA at -70 mV (good)
    seal              1.47 GΩ
    input resistance  158 MΩ
    cell capacitance  67.6 pF, after cancelling the pipette's 7.9 pF
    noise             1.5 pA RMS
    test pulses       774 taken, 0 clipped, 0 unreadable

Attempt 2, at x = 50 µm, y = 0 µm
  Abandoned after 1.00 s: the tip was blocked before it left the bath.
    test pulses       25 taken, 0 clipped, 0 unreadable

Attempt 3, at x = 100 µm, y = 0 µm
    1.32 s  pipette is 5.01 MΩ, with 6.6 pF cancelled
    5.04 s  hunting from 170 µm, with a baseline of 5.01 MΩ
   10.24 s  contact at 191 µm, where it rose to 5.62 MΩ
   12.24 s  seal stalled at 6.11 MΩ, so sucking at -10 mbar
   18.88 s  sealed at 1.54 GΩ
   19.36 s  trimmed the pipette's cancellation to 6.9 pF
   19.40 s  burst of suction at -100 mbar
   19.92 s  the cell is open
  Patched in 20.92 s. Quality: good
    access            15.0 MΩ (good), of which the pipette is 5.01 MΩ
    holding current   -24 pA at -70 mV (good)
    seal              2.45 GΩ
    input resistance  352 MΩ
    cell capacitance  88.2 pF, after cancelling the pipette's 6.9 pF
    noise             1.7 pA RMS
    test pulses       523 taken, 0 clipped, 0 unreadable

Patched 2 of 3.
