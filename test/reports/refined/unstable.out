A bell on a ring of 64 cells moves 0.5 cells to the right in each step. In 128
steps it should travel 64 cells, or 1 lap. The cells and steps are then
doubled, up to 256 cells.

== upwind ==
cells  steps  error  order  verdict
   64    128  42.8%      -  smears
  128    256  29.3%   0.54  smears
  256    512  18.2%   0.69  smears
Converges: yes. Its weights have order 1. Try finer rings to see that.

== lax-wendroff ==
cells  steps  error  order  verdict
   64    128  17.5%      -  ripples, lags
  128    256   5.0%   1.81  lags
  256    512   1.3%   1.97  accurate
Converges: yes. Its weights have order 2.

== centered ==
cells  steps   error  order  verdict
   64    128       -      -  BLEW UP, stopped at step 112
  128    256  211.8%      -  UNSTABLE, but hasn't blown up yet
  256    512       -      -  BLEW UP, stopped at step 358
Converges: NO. It's unstable.

Error against cells, both on log scales:
  100% |
       |
       |
       |          A
       |                                A
       |          B                                           A
       |
   10% |
       |
       |                                B
       |
       |
       |
       |                                                      B
    1% |
       +----------|---------------------|---------------------|-----------
                 64                    128                   256
        A = upwind
        B = lax-wendroff
        C = centered (not plotted)
        Marks that touch are at one point, and a + after them means more.

On 256 cells:
rank  scheme        error  verdict
   1  lax-wendroff   1.3%  accurate
   2  upwind        18.2%  smears
   -  centered          -  BLEW UP, stopped at step 358

The error is the root-mean-square difference from the exact shape, as a share
of that shape's own size. A scheme gets no rank if it's unstable or lost. A
row's order is log2 of the error above it divided by its own. So doubling the
cells halves the error at order 1, and quarters it at order 2. A run gives no
order or plotted point unless it has a rank, and an error above rounding.
