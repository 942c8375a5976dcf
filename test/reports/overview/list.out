shape     what it is
square    a flat top between two cliffs
bell      a smooth bump
triangle  straight sides, with three corners
sine      one wave as long as the ring, the easiest shape to move
spike     a single cell, which holds every wavelength equally
packet    a burst of short waves

scheme          stable    weights at time step c, left to right
upwind          |c| <= 1  c, 1-c, 0
lax-friedrichs  |c| <= 1  (1+c)/2, 0, (1-c)/2
lax-wendroff    |c| <= 1  c*(c+1)/2, 1-c^2, c*(c-1)/2
beam-warming    |c| <= 2  c*(c-1)/2, c*(2-c), (c-1)*(c-2)/2, 0, 0
fromm           |c| <= 1  c*(c-1)/4, c*(5-c)/4, (1-c)*(4+c)/4, c*(c-1)/4, 0
centered        never     c/2, 1, -c/2
downwind        never     0, 1+c, -c

When c is below 0, the wave moves left, and these schemes turn round with it:
upwind        0, 1+c, -c
beam-warming  0, 0, (c+1)*(c+2)/2, -c*(2+c), c*(c+1)/2
fromm         0, c*(c+1)/4, (1+c)*(4-c)/4, -c*(5+c)/4, c*(c+1)/4
downwind      c, 1-c, 0
