A sine on a ring of 64 cells moves 1 cell to the right in each step. In 1 step
it should travel 1 cell, or 0.02 laps.

== slight: UNSTABLE, but hasn't blown up yet ==
Weights, left to right: 1.005, 0, 0

After 1 step (* the scheme, . the exact shape):
     1 |                             *********
       |                         ****         ****
       |                       **                 **
       |                     **                     **
       |                  ***                         ***
   0.5 |                **.                             .**
       |              **                                   **
       |            **                                       **
       |          **                                           **
       |      ****                                               ****
     0 |******                                                       ***
       +----------------------------------------------------------------
        cell 0                                                        63

Smearing:  no. It keeps 101.0% of the wave's energy.
Ripples:   no. It has no false crests.
Lag:       no. The wave's center is in the right place.
Stability: UNSTABLE. Wavelengths of 2 to 64 cells grow, and so does the
           average level. The fastest is the average level, which doubles
           every 139 steps. The weights add up to 1.005 and not 1, so even a
           flat level would change.

wavelength in cells        2        4        8       16       32       64
height per step      x1.0050  x1.0050  x1.0050  x1.0050  x1.0050  x1.0050
after 1 step           x1.00    x1.00    x1.00    x1.00    x1.00    x1.00
speed                      -     100%     100%     100%     100%     100%

== more: UNSTABLE, but hasn't blown up yet ==
Weights, left to right: 1.02, 0, 0

After 1 step (* the scheme, . the exact shape):
     1 |                            ***********
       |                         ***.         .***
       |                      ***                 ***
       |                    **.                     .**
       |                  **.                         .**
   0.5 |                **.                             .**
       |              **                                   **
       |            **                                       **
       |          **                                           **
       |      ****                                               ****
     0 |******                                                       ***
       +----------------------------------------------------------------
        cell 0                                                        63

Smearing:  no. It keeps 104.0% of the wave's energy.
Ripples:   perhaps. It overshoots, but growth alone can do that. Its values go
           from 0 to 1.02, and should go from 0 to 1.
Lag:       no. The wave's center is in the right place.
Stability: UNSTABLE. Wavelengths of 2 to 64 cells grow, and so does the
           average level. The fastest is the average level, which doubles
           every 35 steps. The weights add up to 1.02 and not 1, so even a
           flat level would change.

wavelength in cells        2        4        8       16       32       64
height per step      x1.0200  x1.0200  x1.0200  x1.0200  x1.0200  x1.0200
after 1 step           x1.02    x1.02    x1.02    x1.02    x1.02    x1.02
speed                      -     100%     100%     100%     100%     100%

rank  scheme  error  verdict
   -  slight   0.5%  UNSTABLE, but hasn't blown up yet
   -  more     2.0%  UNSTABLE, but hasn't blown up yet

The error is the root-mean-square difference from the exact shape, as a share
of that shape's own size. A scheme gets no rank if it's unstable or lost.
