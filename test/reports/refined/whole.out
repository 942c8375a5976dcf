A bell on a ring of 64 cells moves 0.5 cells to the right in each step. In 128
steps it should travel 64 cells, or 1 lap. The cells and steps are then
doubled, up to 512 cells.

== upwind ==
cells  steps  error  order  verdict
   64    128  42.8%      -  smears
  128    256  29.3%   0.54  smears
  256    512  18.2%   0.69  smears
  512  1,024  10.4%   0.81  smears
Converges: yes. Its weights have order 1.

== lax-friedrichs ==
cells  steps  error  order  verdict
   64    128  63.6%      -  smears, leads
  128    256  50.8%   0.32  smears
  256    512  37.0%   0.46  smears
  512  1,024  24.3%   0.61  smears
Converges: yes. Its weights have order 1. Try finer rings to see that.

== lax-wendroff ==
cells  steps  error  order  verdict
   64    128  17.5%      -  ripples, lags
  128    256   5.0%   1.81  lags
  256    512   1.3%   1.97  accurate
  512  1,024   0.3%   2.00  accurate
Converges: yes. Its weights have order 2.

== beam-warming ==
cells  steps  error  order  verdict
   64    128  17.5%      -  ripples, leads
  128    256   5.0%   1.81  leads
  256    512   1.3%   1.97  accurate
  512  1,024   0.3%   2.00  accurate
Converges: yes. Its weights have order 2.

== centered ==
cells  steps   error  order  verdict
   64    128       -      -  BLEW UP, stopped at step 112
  128    256  211.8%      -  UNSTABLE, but hasn't blown up yet
  256    512       -      -  BLEW UP, stopped at step 358
  512  1,024       -      -  BLEW UP, stopped at step 353
Converges: NO. It's unstable.

Error against cells, both on log scales:
  100% |
       |       B               B
       |       A                               B
       |                       A                               B
       |       CD                              A
   10% |                                                       A
       |
       |                       CD
       |
       |                                       CD
    1% |
       |
       |                                                       CD
       |
       |
  0.1% |
       +-------|---------------|---------------|---------------|--------
              64              128             256             512
        A = upwind
        B = lax-friedrichs
        C = lax-wendroff
        D = beam-warming
        E = centered (not plotted)
        Marks that touch are at one point, and a + after them means more.

On 512 cells:
rank  scheme          error  verdict
   1  lax-wendroff     0.3%  accurate
   1  beam-warming     0.3%  accurate
   3  upwind          10.4%  smears
   4  lax-friedrichs  24.3%  smears
   -  centered            -  BLEW UP, stopped at step 353

The error is the root-mean-square difference from the exact shape, as a share
of that shape's own size. A scheme gets no rank if it's unstable or lost. A
row's order is log2 of the error above it divided by its own. So doubling the
cells halves the error at order 1, and quarters it at order 2. A run gives no
order or plotted point unless it has a rank, and an error above rounding.
