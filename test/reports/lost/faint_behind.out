A packet on a ring of 64 cells moves 0.5 cells to the right in each step. In
128 steps it should travel 64 cells, or 1 lap.

== back: LOST, half a lap or more out of place ==
Weights, left to right: 0, 0.5, 0.5

After 128 steps (* the scheme, . the exact shape):
     1 |                                .
       |
       |                               . .
       |                        ..             ..
       |                       .                 .
     0 |****************************************************************
       |                    ..                     ..
       |                           .         .
       |                             .     .
  -0.8 |                            .       .
       +----------------------------------------------------------------
        cell 0                                                        63

Smearing:  YES. It only keeps 0.004% of the wave's energy. Its peak is 0.005,
           and should be 1.
Ripples:   no. It has no false crests.
Lag:       can't be told. The wave is too faint or too spread out. Its weights
           would put it 128 cells behind.
Stability: stable. No wavelength on this ring grows.

wavelength in cells        2        4        8       16       32       64
height per step      x0.0000  x0.7071  x0.9239  x0.9808  x0.9952  x0.9988
after 128 steps        x0.00    x0.00    x0.00    x0.08    x0.54    x0.86
speed                      -    -100%    -100%    -100%    -100%    -100%

rank  scheme  error  verdict
   -  back    99.9%  LOST, half a lap or more out of place

The error is the root-mean-square difference from the exact shape, as a share
of that shape's own size. A scheme gets no rank if it's unstable or lost.
