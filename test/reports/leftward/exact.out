A packet on a ring of 131 cells moves 1 cell to the left in each step. In 200
steps it should travel 200 cells, or 1.53 laps.

rank  scheme        error  verdict
   1  upwind           0%  exact
   1  beam-warming     0%  exact
   1  fromm            0%  exact
   -  downwind          -  BLEW UP, stopped at step 16
   -  old               -  BLEW UP, stopped at step 16
