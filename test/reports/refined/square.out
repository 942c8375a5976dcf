A square on a ring of 64 cells moves 0.5 cells to the right in each step. In
128 steps it should travel 64 cells, or 1 lap. The cells and steps are then
doubled, up to 256 cells.

== centered ==
cells  steps  error  order  verdict
   64    128      -      -  BLEW UP, stopped at step 39
  128    256      -      -  BLEW UP, stopped at step 39
  256    512      -      -  BLEW UP, stopped at step 39
Converges: NO. It's unstable.

== upwind ==
cells  steps  error  order  verdict
   64    128  40.0%      -  smears
  128    256  33.7%   0.25  smears
  256    512  28.5%   0.24  smears
Converges: yes. Its weights have order 1. Try a smooth shape to see that.

== fromm ==
cells  steps  error  order  verdict
   64    128  21.4%      -  smears, ripples
  128    256  16.9%   0.34  smears, ripples
  256    512  13.2%   0.35  ripples
Converges: yes. Its weights have order 3. Try a smooth shape to see that.

On 256 cells:
rank  scheme    error  verdict
   1  fromm     13.2%  ripples
   2  upwind    28.5%  smears
   -  centered      -  BLEW UP, stopped at step 39
