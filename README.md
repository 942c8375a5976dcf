# wavelab

Computers can move a simple wave badly. This command moves a shape round a ring of cells with
several numerical schemes, and compares each with the exactly shifted shape. It plots them, says
which ones smear, ripple, lag or blow up, and names the wavelengths that grow.

Build it with `stet build -o out/wavelab`, and put `out` on your PATH.

    wavelab                                  # five classic schemes move a square for one lap
    wavelab --list                           # the shapes, and each classic scheme's weights
    wavelab -c 1 upwind                      # one cell per step is exact
    wavelab -c 1.05 upwind                   # a little more blows up: see which wavelengths grow
    wavelab --shape packet --cells 128 lax-wendroff fromm    # short waves fall behind
    wavelab --help                           # every option

The time step `c` is the number of cells that the wave moves in each step (the Courant number).

## Your own scheme

Write `NAME=WEIGHTS`, with an odd number of weights from left to right, and the cell's own in the
middle. So `a,b,d` means `new[i] = a*u[i-1] + b*u[i] + d*u[i+1]`. A weight is a number, or a formula
in `c` with `+ - * / ^` and parentheses.

    $ wavelab --brief --shape bell -c 0.8 upwind centered 'mine=c*(c+1)/2, 1-c^2, c*(c-1)/2'
    A bell on a ring of 64 cells moves 0.8 cells to the right in each step. In 80
    steps it should travel 64 cells, or 1 lap.

    rank  scheme    error  verdict
       1  mine       8.9%  ripples, lags
       2  upwind    25.5%  smears
       -  centered      -  BLEW UP, stopped at step 47

Without `--brief`, each scheme also gets a plot, the measurements behind its verdict, and a table of
what happens to each wavelength. [test/default.out](test/default.out) is a whole report.

| Verdict | What it means |
|-|-|
| exact | Every cell equals the shifted shape's. |
| accurate | It has none of the faults below, and its error is under 5%. |
| smears | It lost 5% of the wave's energy, or a smaller loss is all that explains an error of 5%. |
| ripples | It has a false crest, or an overshoot, of at least 1% of the shape's height. |
| lags, leads | The center of its energy is at least a quarter of a cell behind, or ahead. |
| distorted | Its error is 5% or more, but it has none of those faults. |
| LOST | It's half a lap or more out of place, so any match is luck. It has no rank. |
| UNSTABLE | Some wavelength grows, though it hasn't blown up yet. It has no rank. |
| BLEW UP | A value passed 10 times the shape's height, so it was stopped. It has no rank. |

## What's proved, and what's tested

A run takes its steps singly, or many at a time in *leaps* (see Speed).

Proved, for any weights, ring and number of steps:
- A single SIMD step gives, bit for bit, the numbers that the weights give cell by cell, where a
  result nearer to zero than 1e-200 counts as zero.
- Once a run is taking single steps, it goes on to its last step, or stops at the first that blows
  up.
- A run that blew up gets no rank, and its verdict says that it blew up. A scheme that was found to
  be unstable gets no rank either, and isn't called accurate or exact. Finding that it's unstable is
  only tested.
- Upwind's weights at one cell per step, applied cell by cell, don't blow up and give exactly the
  shifted shape, if each starting value is zero or between 1e-200 and 10 in size. That the six
  shapes are like this is only tested.

Leaps are only tested: that they give the cell-by-cell numbers bit for bit, and never pass over a
blow-up. So it's also only tested that every scheme starts from the same values and takes the same
number of steps, unless it stops at the first that blows up, and that a whole upwind run is exact.

Also only tested: the other classic weights, the shapes, reading the options and formulas, the errors
and the order of the ranks, the smearing, ripple and lag diagnoses, which wavelengths grow, and
printing the plots and the report. The predicted gains and speeds are compared with real steps, and
the built program with a separate Python model.

## Speed

Schemes run side by side, and idle cores help with a large ring. On 128 cells or more, a scheme with
up to five weights, not counting zeros at the ends, takes up to a few hundred steps in each leap:
- [stencil](src/stencil.stet) works out how many steps can't blow up or leave a negligible value, so
  that they needn't be tested for that.
- [pieces](src/pieces.stet) divides the ring into pieces that fit the cache. A level stretch, such
  as the ground beside a square, is stepped as one cell.
- [strands](src/strands.stet) is the vector code, which takes up to four steps for each load.

Smaller rings, wider schemes and runs that may be about to blow up take single steps, in
[ring](src/ring.stet).

These are the times for a full report on upwind, lax-friedrichs, lax-wendroff, beam-warming, fromm,
centered and a fourth-order scheme of five weights, at `-c 0.8`, on four cores with AVX-512.

| Cells | Laps | Square | Bell |
|-:|-:|-:|-:|
| 1,000 | 1 | 1 ms | 1 ms |
| 10,000 | 1 | 12 ms | 16 ms |
| 60,000 | 1 | 0.13 s | 0.48 s |
| 1,000 | 2,000 | | 0.31 s |

The largest takes 7 MB. Each cell needs 8 bytes for each scheme, and about 35 more. A scheme that
takes single steps needs another 16 while it does.
