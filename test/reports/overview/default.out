A square on a ring of 64 cells moves 0.5 cells to the right in each step. In
128 steps it should travel 64 cells, or 1 lap.

== upwind: smears ==
Weights, left to right: 0.5, 0.5, 0

After 128 steps (* the scheme, . the exact shape):
     1 |                        .................
       |                               ***
       |                            ***   ***
       |                          **         **
       |                         *             *
   0.5 |                       **               **
       |                      *                   *
       |                    **                     **
       |                  **                         **
       |               ***                             ***
     0 |***************.........                 .........**************
       +----------------------------------------------------------------
        cell 0                                                        63

Smearing:  YES. It only keeps 49.7% of the wave's energy. Its peak is 0.867,
           and should be 1.
Ripples:   no. It has no false crests.
Lag:       no. The wave's center is in the right place.
Stability: stable. No wavelength on this ring grows.

wavelength in cells        2        4        8       16       32       64
height per step      x0.0000  x0.7071  x0.9239  x0.9808  x0.9952  x0.9988
after 128 steps        x0.00    x0.00    x0.00    x0.08    x0.54    x0.86
speed                      -     100%     100%     100%     100%     100%

== lax-friedrichs: smears, ripples ==
Weights, left to right: 0.75, 0, 0.25

After 128 steps (* the scheme, . the exact shape):
     1 |                        .................
       |
       |
       |
       |                            ********* *
   0.5 |                        ****         * **
       |                    * **                 ****
       |                  ** *                       **
       |              ****                             ****
       |        ******                                     ******
     0 |********................                 ................*******
       +----------------------------------------------------------------
        cell 0                                                        63

Smearing:  YES. It only keeps 23.4% of the wave's energy. Its peak is 0.642,
           and should be 1.
Ripples:   YES. It has 11 false crests. Its values go from 0.014 to 0.642, and
           should go from 0 to 1.
Lag:       no. The wave's center is only 0.24 cells ahead.
Stability: stable. No wavelength on this ring grows.

wavelength in cells        2        4        8       16       32       64
height per step      x1.0000  x0.5000  x0.7906  x0.9435  x0.9856  x0.9964
after 128 steps        x1.00    x0.00    x0.00    x0.00    x0.16    x0.63
speed                      -     200%   118.1%     104%     101%   100.2%

== lax-wendroff: smears, ripples, lags ==
Weights, left to right: 0.375, 0.75, -0.125

After 128 steps (* the scheme, . the exact shape):
   1.2 |                                 ***
       |                                *   *
     1 |                        .......*.........
       |                         ******      *
       |                        *             *
       |
       |                       *               *
   0.5 |
       |                      *                 *
       |                                         *
       |                     *                    *
       |           ***      *                      **
     0 |***********...*.........                 ....*******************
       |               *   *
  -0.2 |                ***
       +----------------------------------------------------------------
        cell 0                                                        63

Smearing:  YES. It only keeps 90.6% of the wave's energy. Its peak is 1.217,
           and should be 1.
Ripples:   YES. It has 3 false crests. Its values go from -0.209 to 1.217, and
           should go from 0 to 1.
Lag:       YES. The wave's center is 0.48 cells behind.
Stability: stable. No wavelength on this ring grows.

wavelength in cells        2        4        8       16       32       64
height per step      x0.5000  x0.9014  x0.9919  x0.9995  x1.0000  x1.0000
after 128 steps        x0.00    x0.00    x0.35    x0.93    x1.00    x1.00
speed                      -    74.9%    92.8%    98.1%    99.5%    99.9%

== beam-warming: smears, ripples, leads ==
Weights, left to right: -0.125, 0.75, 0.375, 0, 0

After 128 steps (* the scheme, . the exact shape):
   1.2 |                             ***
       |                            *   *
     1 |                        .........*.......
       |                           *      ******
       |                          *             *
       |
       |                         *               *
   0.5 |
       |                        *                 *
       |                       *
       |                      *                    *
       |                    **                      *      ***
     0 |********************....                 .........*...**********
       |                                             *   *
  -0.2 |                                              ***
       +----------------------------------------------------------------
        cell 0                                                        63

Smearing:  YES. It only keeps 90.6% of the wave's energy. Its peak is 1.217,
           and should be 1.
Ripples:   YES. It has 3 false crests. Its values go from -0.209 to 1.217, and
           should go from 0 to 1.
Lag:       YES, in reverse. The wave's center is 0.48 cells ahead.
Stability: stable. No wavelength on this ring grows.

wavelength in cells        2        4        8       16       32       64
height per step      x0.5000  x0.9014  x0.9919  x0.9995  x1.0000  x1.0000
after 128 steps        x0.00    x0.00    x0.35    x0.93    x1.00    x1.00
speed                      -   125.1%   107.2%   101.9%   100.5%   100.1%

== centered: BLEW UP, stopped at step 39 ==
Weights, left to right: 0.25, 1, -0.25

After 39 steps (* the scheme, . the exact shape):
    10 |                        *                  *
       |                    *       *          *       *
       |                       *           *      *     *
       |                *            *  *                    **
       |             *   *         *     *    *     ...........**...
     0 |************..*....*..............*.........     *  *    *******
       |            *                       *       * *    *
       |               *     *                            *
       |                  *      *     *        *
       |                      *       *          *   *
   -10 |                          *          *
       +----------------------------------------------------------------
        cell 0                                                        63

Stopped:   after 39 steps of 128, when a value passed 10 times the shape's
           height.
Stability: UNSTABLE. Wavelengths of 2.06 to 64 cells grow. The fastest is 4
           cells, which doubles every 6.2 steps. No time step makes this
           scheme stable.

wavelength in cells        2        4        8       16       32       64
height per step      x1.0000  x1.1180  x1.0607  x1.0181  x1.0047  x1.0012
after 39 steps         x1.00   x77.58    x9.94    x2.02    x1.20    x1.05
speed                      -      59%    86.5%    96.3%      99%    99.8%

rank  scheme          error  verdict
   1  lax-wendroff    31.9%  smears, ripples, lags
   1  beam-warming    31.9%  smears, ripples, leads
   3  upwind          40.0%  smears
   4  lax-friedrichs  56.2%  smears, ripples
   -  centered            -  BLEW UP, stopped at step 39

The error is the root-mean-square difference from the exact shape, as a share
of that shape's own size. A scheme gets no rank if it's unstable or lost.
