A sine on a ring of 8 cells moves 0.49 cells to the right in each step. In 500
steps it should travel 245 cells, or 30.63 laps.

== near: LOST, half a lap or more out of place ==
Weights, left to right: 0.375, 0.75, -0.125

After 500 steps (* the scheme, . the exact shape):
     1 |        .
       |.               .
       |
       |
       |
   0.5 |*       *       *       *       *       *       *       *
       |
       |
       |
       |                                .               .
     0 |                                        .
       +---------------------------------------------------------
        cell 0                                                  7

Smearing:  YES. It only keeps 0.03% of the wave's energy. Its peak is 0.509,
           and should be 1.
Ripples:   no. It has no false crests.
Lag:       can't be told. The wave is too faint or too spread out.
Stability: stable. No wavelength on this ring grows.

wavelength in cells        2        4        8
height per step      x0.5000  x0.9014  x0.9919
after 500 steps        x0.00    x0.00    x0.02
speed                      -    76.4%    94.7%

rank  scheme  error  verdict
   -  near    58.5%  LOST, half a lap or more out of place

The error is the root-mean-square difference from the exact shape, as a share
of that shape's own size. A scheme gets no rank if it's unstable or lost.
