A bell on a ring of 32 cells moves 0.9 cells to the right in each step. In
4,800 steps it should travel 4320 cells, or 135 laps.

rank  scheme        error  verdict
   1  beam-warming  92.8%  smears, ripples
