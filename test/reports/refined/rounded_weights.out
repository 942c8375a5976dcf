A sine on a ring of 16 cells moves 0.25 cells to the right in each step. In 64
steps it should travel 16 cells, or 1 lap. The cells and steps are then
doubled, up to 64 cells.

== lw ==
cells  steps  error  order  verdict
   16     64   8.6%      -  lags
   32    128   2.2%   1.98  accurate
   64    256   0.5%   2.00  accurate
Converges: NO. Its weights make long waves grow.

== safe ==
cells  steps  error  order  verdict
   16     64   8.6%      -  lags
   32    128   2.2%   1.98  accurate
   64    256   0.5%   2.00  accurate
Converges: yes. Its weights have order 1.

== lax-wendroff ==
cells  steps  error  order  verdict
   16     64   8.6%      -  lags
   32    128   2.2%   1.98  accurate
   64    256   0.5%   2.00  accurate
Converges: yes. Its weights have order 2.

On 64 cells:
rank  scheme        error  verdict
   1  safe           0.5%  accurate
   2  lax-wendroff   0.5%  accurate
   3  lw             0.5%  accurate
