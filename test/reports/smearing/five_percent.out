A spike on a ring of 40 cells moves 0.95 cells to the right in each step. In 1
step it should travel 0.95 cells, or 0.02 laps.

rank  scheme          error  verdict
   1  lax-friedrichs   6.4%  smears, ripples
