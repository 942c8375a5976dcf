A square on a ring of 64 cells moves 0.95 cells to the right in each step. In
67 steps it should travel 63.65 cells, or 0.99 laps.

== lax-wendroff: smears, ripples ==
Weights, left to right: 0.9262, 0.0975, -0.0238

After 67 steps (* the scheme, . the exact shape):
   1.1 |                                    **
     1 |                        .***********..*.
       |
       |                        *              *
       |
       |                       *                .
   0.5 |
       |                       .                *
       |
       |                      *                  *
       |
     0 |*******************..*.                  .**********************
  -0.1 |                   **
       +----------------------------------------------------------------
        cell 0                                                        63

Smearing:  YES. It only keeps 93.7% of the wave's energy. Its peak is 1.115,
           and should be 1.
Ripples:   YES. It has 2 false crests. Its values go from -0.115 to 1.115, and
           should go from 0 to 1.
Lag:       no. The wave's center is only 0.08 cells behind.
Stability: stable. No wavelength on this ring grows.

wavelength in cells        2        4        8       16       32       64
height per step      x0.8050  x0.9550  x0.9962  x0.9997  x1.0000  x1.0000
after 67 steps         x0.00    x0.05    x0.78    x0.98    x1.00    x1.00
speed                      -    98.4%    99.2%    99.8%    99.9%     100%

== beam-warming: ripples ==
Weights, left to right: -0.0238, 0.9975, 0.0263, 0, 0

After 67 steps (* the scheme, . the exact shape):
   1.3 |                          *
       |                             *
       |                         *
     1 |                        ...*...********.
       |                              *        *
       |                            *
       |                                        *
       |                        *               .
   0.5 |
       |                       .                 *
       |                       *
       |                                             *
       |                      *                        *
     0 |**********************.                  ...*...****************
       |                                          *
       |                                              *
  -0.3 |                                           *
       +----------------------------------------------------------------
        cell 0                                                        63

Smearing:  no. It keeps 98.9% of the wave's energy.
Ripples:   YES. It has 6 false crests. Its values go from -0.296 to 1.296, and
           should go from 0 to 1.
Lag:       no. The wave's center is only 0.12 cells ahead.
Stability: stable. No wavelength on this ring grows.

wavelength in cells        2        4        8       16       32       64
height per step      x0.9950  x0.9988  x0.9999  x1.0000  x1.0000  x1.0000
after 67 steps         x0.71    x0.92    x0.99    x1.00    x1.00    x1.00
speed                      -   101.9%   100.5%   100.1%     100%     100%

rank  scheme        error  verdict
   1  lax-wendroff  13.7%  smears, ripples
   2  beam-warming  19.7%  ripples

The error is the root-mean-square difference from the exact shape, as a share
of that shape's own size. A scheme gets no rank if it's unstable or lost.
