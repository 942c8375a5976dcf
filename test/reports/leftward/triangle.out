A triangle on a ring of 64 cells moves 1 cell to the left in each step. In 19
steps it should travel 19 cells, or 0.3 laps.

rank  scheme   error  verdict
   1  left        0%  exact
   2  still   131.7%  lags
   -  right   140.5%  LOST, half a lap or more out of place
