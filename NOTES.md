# Notes

## Rules that must always hold
1. Every scheme starts from the same values, and takes the same whole number of steps, unless it
   blows up first.
2. Upwind, moving one cell per step in either direction, gives exactly the shifted shape, with no
   rounding error, and is called exact.
3. A run that blows up is stopped at that step, and is never ranked or called accurate.
4. The fast vector code gives the numbers that I'd get by applying the weights cell by cell.
5. The wavelengths that I'm told will grow are the ones that do grow. So no classic scheme is said
   to make the average level grow.
6. A scheme is blamed for smearing, ripples or lag only if its result shows them. And I'm never told
   "Ripples: no" about a result that overshoots by 1% of the shape's height or more.
7. The share of energy that a result keeps depends only on that result and the starting shape.
8. Whichever way it goes, a wave is never put on the wrong side. One that falls short is never said
   to lead, or to be ahead. If its weights add up to more than 0, one whose every wavelength is too
   slow is never said to be ahead, nor behind if every one is too fast.
9. A scheme whose wave can't be followed is never ranked if its weights put it half a lap or more
   out of place, but no classic scheme loses its rank just because its wave is faint.
10. No scheme is ranked above one with a smaller error, and each is shown beside its own rank and
    verdict.
11. Each row of a `--refine` table has the very error and verdict that I'd get from a plain run with
    its cells and steps. No order or plotted point comes from a run that has no rank.

## Other rules that a user would notice

### The command line
- A ring has at least 8 cells, and at least as many as a scheme has weights. Only memory limits its
  size, and running out exits with 102.
- Neither one step nor the whole run may move the wave more than 9e15 cells, in either direction.
- `--laps` is rounded to the nearest whole number of steps, and at least one. The exact shape moves
  by the steps that were taken, so it may end a little short of the lap, or past it.
- `--list` runs nothing, so it ignores a `--refine` whose N is in range. It gives the weights for
  both directions, whatever the time step.
- Two schemes can't share a name, and a student's can't take a classic one's.
- A formula needs its `*`, so `2c` is refused. It can nest 199 deep.
- A refused command line exits with 2. A report exits with 0, even if schemes blew up.

### Judging a run
- A run blows up at the first step that leaves any cell more than 10 times the shape's height from
  zero, or not a number.
- An overshoot is measured from the true shape's highest and lowest levels, between cells too.
- A wave is too faint to follow if under 1% of its starting energy is left. It's too spread out if
  it ever spread evenly round the ring.
- Only wavelengths that fit the ring a whole number of times are examined.
- A scheme's rank is 1, plus the number of ranked schemes whose error is less by more than rounding
  explains. The schemes that have no rank are listed in the order given.

### Rounding
- Faults are judged before a number is rounded for the report, so a lag of 0.246 is "only 0.25".
- A share of the energy that's within a trillionth of 95%, or of 1%, is judged as exactly that.
- If a wave can't be followed, and its weights put it short of half a lap by a trillionth of that
  distance or less, it's half a lap out. Otherwise rounding would rank
  `-c 0.9 --steps 320 fast=0.9,0,0`.
- Weights such as `0.1,0.2,-0.3`, whose sum is only above 0 by rounding, add up to 0 for rule 8.
- A leftward run rounds differently from its mirror image. So a measurement that's just on a fault's
  limit can fall on the other side of it. An unstable scheme magnifies rounding, so its numbers can
  differ, and so can the step at which it blows up.

### The report
- A run that blew up is plotted against the exact shape at the step where it stopped.
- On the cells, a move looks the same as one that's a whole wavelength longer. The table's speed is
  for the move that's nearest to how far one step carries a spike's energy.
- A wavelength has two decimals, or as many as tell it from the next one that fits the ring.
- In the plot of `--refine`, the schemes are marked A to Z in the order given, then A2 to Z2, and so
  on. Marks at one point stand side by side, and a `+` stands for those that don't fit.
