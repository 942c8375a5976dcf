A packet on a ring of 64 cells moves 0.4 cells to the left in each step. In
160 steps it should travel 64 cells, or 1 lap.

rank  scheme           error  verdict
   1  left            100.0%  smears
   2  lax-friedrichs  100.0%  smears
   -  right           100.0%  LOST, half a lap or more out of place
