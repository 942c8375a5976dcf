A bell on a ring of 32 cells moves 1.2 cells to the left in each step. In 7
steps it should travel 8.4 cells, or 0.26 laps.

== lax-wendroff: UNSTABLE, but hasn't blown up yet ==
Weights, left to right: 0.12, -0.44, 1.32

After 7 steps (* the scheme, . the exact shape):
   1.1 |              * *
     1 |              . .
       |
       |            *     .
       |            .
       |                  *
   0.5 |
       |          *         .
       |                    *
       |        .             *
       |      . *               *
     0 |* * * *                   * * * * * * * * * * * * * * * * * * *
       +---------------------------------------------------------------
        cell 0                                                       31

Smearing:  no. It keeps 110.1% of the wave's energy.
Ripples:   perhaps. It overshoots, but growth alone can do that. Its values go
           from 0 to 1.103, and should go from 0 to 0.978.
Lag:       no. The wave's center is only 0.19 cells ahead.
Stability: UNSTABLE. Wavelengths of 2 to 32 cells grow. The fastest is 2
           cells, which doubles every 1.1 steps. A time step of -1 or nearer
           to 0 would be stable.

wavelength in cells        2        4        8       16       32
height per step      x1.8800  x1.2781  x1.0268  x1.0018  x1.0001
after 7 steps         x83.01    x5.57    x1.20    x1.01    x1.00
speed                      -     102%   103.2%     101%   100.3%

== slow: smears, lags ==
Weights, left to right: 0, 0.1, 0.9

After 7 steps (* the scheme, . the exact shape):
     1 |              . .
       |                  * *
       |                  .
       |            .   *     *
       |
   0.5 |                        *
       |          .   *     .
       |
       |        .   *         .   *
       |      .   *             .   *
     0 |* * * * *                 . . * * * * * * * * * * * * * * * * *
       +---------------------------------------------------------------
        cell 0                                                       31

Smearing:  YES. It only keeps 90.2% of the wave's energy. Its peak is 0.909,
           and should be 0.978.
Ripples:   no. It has no false crests.
Lag:       YES. The wave's center is 2.07 cells behind.
Stability: stable. No wavelength on this ring grows.

wavelength in cells        2        4        8       16       32
height per step      x0.8000  x0.9055  x0.9733  x0.9931  x0.9983
after 7 steps          x0.21    x0.50    x0.83    x0.95    x0.99
speed                      -    77.5%    75.6%    75.2%      75%

rank  scheme        error  verdict
   1  slow          68.6%  smears, lags
   -  lax-wendroff  14.9%  UNSTABLE, but hasn't blown up yet

The error is the root-mean-square difference from the exact shape, as a share
of that shape's own size. A scheme gets no rank if it's unstable or lost.
