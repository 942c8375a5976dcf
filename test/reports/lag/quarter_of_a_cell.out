A sine on a ring of 50 cells moves 0.25 cells to the right in each step. In 1
step it should travel 0.25 cells, or 0.01 laps.

rank  scheme  error  verdict
   1  near     1.8%  accurate
   2  still    1.8%  lags
   3  half     1.8%  leads
