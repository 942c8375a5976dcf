A square on a ring of 64 cells moves 0.9 cells to the right in each step. In
320 steps it should travel 288 cells, or 4.5 laps.

rank  scheme   error  verdict
   1  upwind   38.8%  smears
   -  fast    100.0%  LOST, half a lap or more out of place
