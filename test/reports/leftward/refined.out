A sine on a ring of 32 cells moves 0.9 cells to the left in each step. In 6
steps it should travel 5.4 cells, or 0.17 laps. The cells and steps are then
doubled, up to 128 cells.

== lax-wendroff ==
cells  steps   error  order  verdict
   32      6  0.075%      -  accurate
   64     12  0.019%   2.00  accurate
  128     24  0.005%   2.00  accurate
Converges: yes. Its weights have order 2.

== right ==
cells  steps   error  order  verdict
   32      6  100.2%      -  lags
   64     12  100.5%   0.00  lags
  128     24  100.6%   0.00  lags
Converges: NO. Its weights move the wave at the wrong speed.

On 128 cells:
rank  scheme         error  verdict
   1  lax-wendroff  0.005%  accurate
   2  right         100.6%  lags
