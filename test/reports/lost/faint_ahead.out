A square on a ring of 64 cells moves 0.5 cells to the right in each step. In
64 steps it should travel 32 cells, or 0.5 laps.

== fast: LOST, half a lap or more out of place ==
Weights, left to right: 0.9, 0, 0

After 64 steps (* the scheme, . the exact shape):
     1 |.........                                               ........
       |
       |
       |
       |
   0.5 |
       |
       |
       |
       |
     0 |****************************************************************
       +----------------------------------------------------------------
        cell 0                                                        63

Smearing:  YES. It only keeps 1.4e-4% of the wave's energy. Its peak is 0.001,
           and should be 1.
Ripples:   no. It has no false crests.
Lag:       can't be told. The wave is too faint or too spread out. Its weights
           would put it 32 cells ahead.
Stability: stable. No wavelength on this ring grows. The weights add up to 0.9
           and not 1, so even a flat level would change.

wavelength in cells        2        4        8       16       32       64
height per step      x0.9000  x0.9000  x0.9000  x0.9000  x0.9000  x0.9000
after 64 steps         x0.00    x0.00    x0.00    x0.00    x0.00    x0.00
speed                      -     200%     200%     200%     200%     200%

rank  scheme   error  verdict
   -  fast    100.0%  LOST, half a lap or more out of place

The error is the root-mean-square difference from the exact shape, as a share
of that shape's own size. A scheme gets no rank if it's unstable or lost.
