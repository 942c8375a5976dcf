A square on a ring of 64 cells moves 0.5 cells to the right in each step. In 1
step it should travel 0.5 cells, or 0.01 laps.

== centered: UNSTABLE, but hasn't blown up yet ==
Weights, left to right: 0.25, 1, -0.25

After 1 step (* the scheme, . the exact shape):
   1.3 |                                        *
       |
       |
     1 |                         ***************.
       |
       |                        *
       |
       |
   0.5 |                        .                .
       |
       |                                         *
       |
       |
     0 |***********************.                  **********************
       |
       |
  -0.3 |                       *
       +----------------------------------------------------------------
        cell 0                                                        63

Smearing:  no. It keeps 102.0% of the wave's energy.
Ripples:   perhaps. It overshoots, but growth alone can do that. Its values go
           from -0.25 to 1.25, and should go from 0 to 1.
Lag:       no. The wave's center is only 0.03 cells behind.
Stability: UNSTABLE. Wavelengths of 2.06 to 64 cells grow. The fastest is 4
           cells, which doubles every 6.2 steps. No time step makes this
           scheme stable.

wavelength in cells        2        4        8       16       32       64
height per step      x1.0000  x1.1180  x1.0607  x1.0181  x1.0047  x1.0012
after 1 step           x1.00    x1.12    x1.06    x1.02    x1.00    x1.00
speed                      -      59%    86.5%    96.3%      99%    99.8%

rank  scheme    error  verdict
   -  centered  12.3%  UNSTABLE, but hasn't blown up yet

The error is the root-mean-square difference from the exact shape, as a share
of that shape's own size. A scheme gets no rank if it's unstable or lost.
