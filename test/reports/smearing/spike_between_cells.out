A spike on a ring of 64 cells moves 0.5 cells to the right in each step. In 1
step it should travel 0.5 cells, or 0.01 laps.

== upwind: exact ==
Weights, left to right: 0.5, 0.5, 0

After 1 step (* the scheme, . the exact shape):
     1 |
       |
       |
       |
       |
   0.5 |                                **
       |
       |
       |
       |
     0 |********************************  ******************************
       +----------------------------------------------------------------
        cell 0                                                        63

Smearing:  no. It keeps 49.2% of the wave's energy. The exact shape keeps
           49.2%.
Ripples:   no. It has no false crests.
Lag:       no. The wave's center is in the right place.
Stability: stable. No wavelength on this ring grows.

wavelength in cells        2        4        8       16       32       64
height per step      x0.0000  x0.7071  x0.9239  x0.9808  x0.9952  x0.9988
after 1 step           x0.00    x0.71    x0.92    x0.98    x1.00    x1.00
speed                      -     100%     100%     100%     100%     100%

== still: lags ==
Weights, left to right: 1

After 1 step (* the scheme, . the exact shape):
     1 |                                *
       |
       |
       |
       |
   0.5 |                                ..
       |
       |
       |
       |
     0 |******************************** *******************************
       +----------------------------------------------------------------
        cell 0                                                        63

Smearing:  no. It keeps 100.0% of the wave's energy.
Ripples:   no. It has no false crests.
Lag:       YES. The wave's center is 0.5 cells behind.
Stability: stable. No wavelength on this ring grows.

wavelength in cells        2        4        8       16       32       64
height per step      x1.0000  x1.0000  x1.0000  x1.0000  x1.0000  x1.0000
after 1 step           x1.00    x1.00    x1.00    x1.00    x1.00    x1.00
speed                      -       0%       0%       0%       0%       0%

== lax-wendroff: smears, ripples, lags ==
Weights, left to right: 0.375, 0.75, -0.125

After 1 step (* the scheme, . the exact shape):
     1 |
       |
       |                                *
       |
       |
   0.5 |                                ..
       |                                 *
       |
       |
       |
     0 |*******************************.  ******************************
  -0.1 |                               *
       +----------------------------------------------------------------
        cell 0                                                        63

Smearing:  YES. It only keeps 71.4% of the wave's energy. Its peak is 0.75,
           and should be 0.5.
Ripples:   YES. It overshoots. Its values go from -0.125 to 0.75, and should
           go from 0 to 0.5.
Lag:       YES. The wave's center is 0.33 cells behind.
Stability: stable. No wavelength on this ring grows.

wavelength in cells        2        4        8       16       32       64
height per step      x0.5000  x0.9014  x0.9919  x0.9995  x1.0000  x1.0000
after 1 step           x0.50    x0.90    x0.99    x1.00    x1.00    x1.00
speed                      -    74.9%    92.8%    98.1%    99.5%    99.9%

rank  scheme         error  verdict
   1  upwind            0%  exact
   2  lax-wendroff   43.3%  smears, ripples, lags
   3  still         100.0%  lags

The error is the root-mean-square difference from the exact shape, as a share
of that shape's own size. A scheme gets no rank if it's unstable or lost.
