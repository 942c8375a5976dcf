A sine on a ring of 100 cells moves 0.25 cells to the right in each step. In
40 steps it should travel 10 cells, or 0.1 laps. The cells and steps are then
doubled, up to 800 cells.

== back ==
cells  steps   error  order  verdict
  100     40  115.5%      -  LOST, half a lap or more out of place
  200     80  115.5%      -  LOST, half a lap or more out of place
  400    160  115.5%      -  LOST, half a lap or more out of place
  800    320  115.5%      -  LOST, half a lap or more out of place
Converges: NO. Its weights move the wave at the wrong speed.

On 800 cells:
rank  scheme   error  verdict
   -  back    115.5%  LOST, half a lap or more out of place
