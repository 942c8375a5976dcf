A bell on a ring of 33 cells moves 0.8 cells to the left in each step. In 13
steps it should travel 10.4 cells, or 0.32 laps.

rank  scheme        error  verdict
   1  lax-wendroff   9.6%  ripples
   1  mine           9.6%  ripples
   3  fast          44.5%  smears, leads
   4  slow          71.1%  smears, lags
