A bell on a ring of 32 cells moves 0.1 cells to the left in each step. In
4,800 steps it should travel 480 cells, or 15 laps.

== lax-wendroff: smears, ripples ==
Weights, left to right: -0.045, 0.99, 0.055

After 4,800 steps (* the scheme, . the exact shape):
     1 |                                .
       |                              .   .
       |
       |
       |                            .       .
   0.5 |                        * *
       |                      *     * *
       |                    *     .     * *   . * * * * * * *
       |                                    * *               * * * *
       |                  *     .               .                     *
     0 |* . . . . . . . * . . .                   . . . . . . . . . . .
       |  *
       |    *         *
       |      *     *
  -0.4 |        * *
       +---------------------------------------------------------------
        cell 0                                                       31

Smearing:  YES. It only keeps 72.5% of the wave's energy. Its peak is 0.461,
           and should be 1.
Ripples:   YES. It has 1 false crest. Its values go from -0.373 to 0.461, and
           should go from 0 to 1.
Lag:       can't be told. The wave is too faint or too spread out.
Stability: stable. No wavelength on this ring grows.

wavelength in cells        2        4        8       16       32
height per step      x0.9800  x0.9950  x0.9996  x1.0000  x1.0000
after 4,800 steps      x0.00    x0.00    x0.13    x0.87    x0.99
speed                      -    64.1%    90.1%    97.5%    99.4%

rank  scheme        error  verdict
   1  lax-wendroff  92.8%  smears, ripples

The error is the root-mean-square difference from the exact shape, as a share
of that shape's own size. A scheme gets no rank if it's unstable or lost.
