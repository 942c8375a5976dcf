A square on a ring of 64 cells moves 0.5 cells to the right in each step. In
128 steps it should travel 64 cells, or 1 lap.

rank  scheme          error  verdict
   1  lax-wendroff    31.9%  smears, ripples, lags
   1  beam-warming    31.9%  smears, ripples, leads
   3  upwind          40.0%  smears
   4  lax-friedrichs  56.2%  smears, ripples
   -  centered            -  BLEW UP, stopped at step 39
