A triangle on a ring of 64 cells moves 1 cell to the right in each step. In 5
steps it should travel 5 cells, or 0.08 laps. The cells and steps are then
doubled, up to 256 cells.

== upwind ==
cells  steps  error  order  verdict
   64      5     0%      -  exact
  128     10     0%      -  exact
  256     20     0%      -  exact
Converges: yes. It's exact on every ring.

== centered ==
cells  steps   error  order  verdict
   64      5   12.6%      -  UNSTABLE, but hasn't blown up yet
  128     10   17.4%      -  UNSTABLE, but hasn't blown up yet
  256     20  139.4%      -  UNSTABLE, but hasn't blown up yet
Converges: NO. It's unstable.

On 256 cells:
rank  scheme     error  verdict
   1  upwind        0%  exact
   -  centered  139.4%  UNSTABLE, but hasn't blown up yet
