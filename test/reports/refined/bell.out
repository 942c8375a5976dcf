A bell on a ring of 64 cells moves 0.5 cells to the right in each step. In 128
steps it should travel 64 cells, or 1 lap. The cells and steps are then
doubled, up to 256 cells.

== upwind ==
cells  steps  error  order  verdict
   64    128  42.8%      -  smears
  128    256  29.3%   0.54  smears
  256    512  18.2%   0.69  smears
Converges: yes. Its weights have order 1. Try finer rings to see that.

== lax-wendroff ==
cells  steps  error  order  verdict
   64    128  17.5%      -  ripples, lags
  128    256   5.0%   1.81  lags
  256    512   1.3%   1.97  accurate
Converges: yes. Its weights have order 2.

On 256 cells:
rank  scheme        error  verdict
   1  lax-wendroff   1.3%  accurate
   2  upwind        18.2%  smears
