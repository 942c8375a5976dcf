A square on a ring of 64 cells moves 23.1 cells to the right in each step. In
3 steps it should travel 69.3 cells, or 1.08 laps.

== lax-wendroff: BLEW UP, stopped at step 1 ==
Weights, left to right: 278.355, -532.61, 255.255

After 1 step (* the scheme, . the exact shape):
    20 |                       ^                 ^
       |
       |
       |
     0 |***********************..***************..**********************
       |
       |
       |
   -20 |                        v               v
       +----------------------------------------------------------------
        cell 0                                                        63

Stopped:   after 1 step of 3, when a value passed 10 times the shape's height.
Stability: UNSTABLE. Wavelengths of 2 to 64 cells grow. The fastest is 2
           cells, which is multiplied by 1066.22 in each step. A time step of
           1 or less would be stable.

wavelength in cells      2     4      8        16        32       64
height per step      x1066  x533   x156  x40.5929  x10.2923  x2.7550
after 1 step         x1066  x533   x156    x40.59    x10.29    x2.75
speed                    -  8.5%  16.7%     32.2%     59.3%      96%

== mine: BLEW UP, stopped at step 1 ==
Weights, left to right: 278.355, -532.61, 255.255

After 1 step (* the scheme, . the exact shape):
    20 |                       ^                 ^
       |
       |
       |
     0 |***********************..***************..**********************
       |
       |
       |
   -20 |                        v               v
       +----------------------------------------------------------------
        cell 0                                                        63

Stopped:   after 1 step of 3, when a value passed 10 times the shape's height.
Stability: UNSTABLE. Wavelengths of 2 to 64 cells grow. The fastest is 2
           cells, which is multiplied by 1066.22 in each step.

wavelength in cells      2     4      8        16        32       64
height per step      x1066  x533   x156  x40.5929  x10.2923  x2.7550
after 1 step         x1066  x533   x156    x40.59    x10.29    x2.75
speed                    -  8.5%  16.7%     32.2%     59.3%      96%

== more: BLEW UP, stopped at step 1 ==
Weights, left to right: 278.355, -532.609, 255.255

After 1 step (* the scheme, . the exact shape):
    20 |                       ^                 ^
       |
       |
       |
     0 |***********************..***************..**********************
       |
       |
       |
   -20 |                        v               v
       +----------------------------------------------------------------
        cell 0                                                        63

Stopped:   after 1 step of 3, when a value passed 10 times the shape's height.
Stability: UNSTABLE. Wavelengths of 2 to 64 cells grow, and so does the
           average level. The fastest is 2 cells, which is multiplied by
           1066.22 in each step. The weights add up to 1.001 and not 1, so
           even a flat level would change.

wavelength in cells      2     4      8        16        32       64
height per step      x1066  x533   x156  x40.5919  x10.2914  x2.7544
after 1 step         x1066  x533   x156    x40.59    x10.29    x2.75
speed                    -  8.5%  16.7%     32.2%     59.3%      96%

rank  scheme        error  verdict
   -  lax-wendroff      -  BLEW UP, stopped at step 1
   -  mine              -  BLEW UP, stopped at step 1
   -  more              -  BLEW UP, stopped at step 1

The error is the root-mean-square difference from the exact shape, as a share
of that shape's own size. A scheme gets no rank if it's unstable or lost.
