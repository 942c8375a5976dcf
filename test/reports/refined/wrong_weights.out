A bell on a ring of 64 cells moves 0.5 cells to the right in each step. In 128
steps it should travel 64 cells, or 1 lap. The cells and steps are then
doubled, up to 256 cells.

== slow ==
cells  steps  error  order  verdict
   64    128  50.6%      -  smears, lags
  128    256  44.7%   0.18  smears, lags
  256    512  43.0%   0.06  smears, lags
Converges: NO. Its weights move the wave at the wrong speed.

== leaky ==
cells  steps  error  order  verdict
   64    128  47.2%      -  smears
  128    256  41.6%   0.18  smears
  256    512  47.8%  -0.20  smears, leads
Converges: NO. Its weights don't add up to 1.

== still ==
cells  steps  error  order  verdict
   64    128     0%      -  LOST, half a lap or more out of place
  128    256     0%      -  LOST, half a lap or more out of place
  256    512     0%      -  LOST, half a lap or more out of place
Converges: NO. Its weights move the wave at the wrong speed.

On 256 cells:
rank  scheme  error  verdict
   1  slow    43.0%  smears, lags
   2  leaky   47.8%  smears, leads
   -  still      0%  LOST, half a lap or more out of place
