# Notes

## Open questions
- Is a scheme that's unstable, but hasn't blown up by the last step, allowed a rank? The spec only
  bars runs that blow up. It gets none here, since a longer run would blow up.
- When has a run blown up? Here, at the first step that leaves any cell more than 10 times the
  shape's height from zero, or not a number.

## Rules that must always hold
1. Every scheme starts from the same values, and takes the same whole number of steps, unless it
   blows up first.
2. Upwind, moving one cell per step, gives exactly the shifted shape, with no rounding error.
3. A run that blows up is stopped at that step, and is never ranked or called accurate.
4. The fast vector code gives the numbers that I'd get by applying the weights cell by cell.
5. The wavelengths that I'm told will grow are the ones that do grow.
6. A scheme is blamed for smearing, ripples or lag only if its result shows them.
