A packet on a ring of 64 cells moves 0.8 cells to the right in each step. In
480 steps it should travel 384 cells, or 6 laps. The cells and steps are then
doubled, up to 256 cells.

== lax-wendroff ==
cells  steps   error  order  verdict
   64    480  100.9%      -  smears, lags
  128    960  130.4%  -0.37  smears, ripples, lags
  256  1,920   73.0%   0.84  smears, ripples, lags
Converges: yes. Its weights have order 2. Try finer rings to see that.

On 256 cells:
rank  scheme        error  verdict
   1  lax-wendroff  73.0%  smears, ripples, lags
