# wavelab

Computers can move a simple wave badly, and this lab lets a student see how. It moves a shape round
a ring of cells with several numerical schemes, and compares each result with the exactly shifted
shape. It plots them, says which ones smear, ripple, lag or blow up, and names the wavelengths that
grow.

## Run a comparison

Build the command in this folder, and put it on your PATH.

    stet build -o out/wavelab
    export PATH="$PWD/out:$PATH"

With no other options, five classic schemes move a square for one lap. They all start from the same
values and take the same steps, but a run that blows up is stopped.

    $ wavelab --brief
    A square on a ring of 64 cells moves 0.5 cells to the right in each step. In
    128 steps it should travel 64 cells, or 1 lap.

    rank  scheme          error  verdict
       1  lax-wendroff    31.9%  smears, ripples, lags
       1  beam-warming    31.9%  smears, ripples, leads
       3  upwind          40.0%  smears
       4  lax-friedrichs  56.2%  smears, ripples
       -  centered            -  BLEW UP, stopped at step 39

The error is the root-mean-square difference from the exact shape, as a share of that shape's own
size. The least error ranks first. Without `--brief`, each scheme also gets a plot, the measurements
behind its verdict, and a table of what happens to each wavelength, as in
[this whole report](test/reports/overview/default.out).

You can choose the schemes, the shape, the number of cells and the time step. The time step `c` is
the number of cells that the wave moves in each step (the Courant number). It goes to the right, or
to the left if `c` is negative. `c` can't be 0. Here are some things to try.

    wavelab --list                           # the shapes, and each classic scheme's weights
    wavelab -c 1 upwind                      # one cell per step is exact
    wavelab -c 1.05 upwind                   # a little more blows up: see which wavelengths grow
    wavelab -c -0.5                          # send the wave to the left
    wavelab --shape packet --cells 128 lax-wendroff fromm    # short waves fall behind
    wavelab --shape bell --refine 3          # would more cells help, and how fast?
    wavelab --help                           # every option

## What the verdicts mean

A wave's *energy* is the sum of its squared distances from its average level. Smearing drains it.

| Verdict | What it means |
|-|-|
| exact | Every cell equals the shifted shape's. |
| accurate | It has none of the faults below, and its error is under 5%. |
| smears | It lost 5% of the starting energy, or a smaller loss is all that explains an error of 5%. |
| ripples | It has a false crest, or an overshoot, of at least 1% of the shape's height. |
| lags, leads | The center of its energy is at least a quarter of a cell behind, or ahead. |
| distorted | Its error is 5% or more, but it has none of those faults. |
| LOST | It's half a lap or more out of place, so any match is luck. It has no rank. |
| UNSTABLE | Some wavelength grows, though it hasn't blown up yet. It has no rank. |
| BLEW UP | A value passed 10 times the shape's height, so it was stopped. It has no rank. |

## Your own scheme

Write `NAME=WEIGHTS`, with an odd number of weights from left to right, and the cell's own in the
middle. So `a,b,d` means `new[i] = a*u[i-1] + b*u[i] + d*u[i+1]`. A weight is a number, or a formula
in `c` with `+ - * / ^` and parentheses.

    $ wavelab --brief --shape bell -c 0.8 upwind centered 'mine=c*(c+1)/2, 1-c^2, c*(c-1)/2'
    A bell on a ring of 64 cells moves 0.8 cells to the right in each step. In 80
    steps it should travel 64 cells, or 1 lap.

    rank  scheme    error  verdict
       1  mine       8.9%  ripples, lags
       2  upwind    25.5%  smears
       -  centered      -  BLEW UP, stopped at step 47

## A wave that goes left

With `-c -0.5`, the wave and the exact shape move 0.5 cells to the left in each step.
- The classic schemes turn round with the wave: their weights are those for 0.5, in reverse order.
  So upwind still takes from the side that the wave comes from, downwind is still unstable, and each
  limit on the time step is a limit on its size. `--list` has the formulas.
- Your own weights still go from left to right, and `c` in them keeps its sign. So upwind is
  `0,1+c,-c`, and `c,1-c,0` is now downwind. The drift and the Converges tests, in the fine print
  below, use that `c` too.
- Behind, ahead, lags, leads, the speed row and `--laps` are all measured along the way that the
  wave should go. Keeping pace is a speed of 100%.
- The plot still has cell 0 on the left.

## Would more cells help?

`--refine N`, for N from 1 to 10, runs the schemes on N more rings. Each has twice the cells and
exactly twice the steps of the one before, at the same time step, so `--laps` is only rounded once.

    $ wavelab --brief --shape bell --refine 2 upwind
    A bell on a ring of 64 cells moves 0.5 cells to the right in each step. In 128
    steps it should travel 64 cells, or 1 lap. The cells and steps are then
    doubled, up to 256 cells.

    == upwind ==
    cells  steps  error  order  verdict
       64    128  42.8%      -  smears
      128    256  29.3%   0.54  smears
      256    512  18.2%   0.69  smears
    Converges: yes. Its weights have order 1. Try finer rings to see that.

    On 256 cells:
    rank  scheme  error  verdict
       1  upwind  18.2%  smears

A row's order says how fast the error falls. Doubling the cells halves the error at order 1, and
quarters it at order 2. The Converges line says whether finer and finer rings would take the error
to zero. Without `--brief`, the errors are also plotted on log scales, as in
[this refined report](test/reports/refined/whole.out).

`--refine` is refused with a spike, or a packet on under 32 cells, which would be a different shape
on each ring. It's also refused with `--steps 0`, or if a plain run on any of its rings would be.

## Where a report can mislead

- A LOST scheme can get its rank back in a longer run, once its wave can't be followed.
- A scheme that wipes out the wave can be ranked, as `zero=0` and `sign=c,c-1,0` are. Its error of
  100% can beat a misplaced wave's.
- Growth that's very slow is missed. `--cells 10000 -c 1.01 lax-wendroff` leaves out its two longest
  growing wavelengths, and at `-c 1e-7` even centered can be called accurate.
- If several wavelengths grow equally fast, any one of them may be named as the fastest.
- An unstable scheme's verdict can depend on the direction, since it magnifies rounding.
  `--shape sine --cells 128 centered` blows up with `-c 0.8`, but not yet with `-c -0.8`.
- "Try finer rings" can be bad advice for a packet, whose order can fall again on the finest rings.
- Weights from a ten-digit calculator can pass as adding up to 1, and not act like it. Their error
  can rise on fine rings despite "Converges: yes", or they can be UNSTABLE with no word on their
  sum.
- At a time step in the thousands, rounding can make your correct weights be said not to add up to
  1, as with `-c 5000.3 --steps 1 'mine=c*(c+1)/2,1-c^2,c*(c-1)/2'`.

## The fine print

[NOTES.md](NOTES.md) has the smaller rules that aren't given here.

### Smearing and ripples

In the exact shape, a cliff or a spike that's between two cells is shared between them. One step of
upwind shares it in just the same way, which is why that step can be "exact" when `|c|` is under 1.
For example, `--shape spike --steps 1 upwind` is exact, with a peak of 0.5.

That sharing costs the exact shape energy too. So a result that has lost 5% or more doesn't smear if
its error is under 5%, and it has over 95% of the exact shape's final energy. Its Smearing line then
says what each of them keeps, as a share of the starting shape's energy.

An unstable scheme can overshoot just by growing. So if it overshoots by 1% or more, with no false
crest, its Ripples line says "perhaps".

### Waves that can't be followed

A wave can't be followed if it's too faint or too spread out. Nor can it if its center would be
called ahead, but no wavelength that fits the ring is above 100% speed by over a billionth, or
behind, but none is that far below. That test is skipped if no wavelength has a speed, or the
weights add up to 0 or less.

A wave that can't be followed is never said to lag or lead, but its weights can show that it's LOST:
- Multiply each weight by how many cells it stands to the left of the middle (negative on the
  right). Add those up, and divide by the sum of the weights. That's the scheme's *drift*, in cells
  to the right in each step. Every classic scheme's drift is `c`.
- The weights put the wave `(c - drift) * steps` cells behind, or ahead if that's negative. For a
  wave that goes left, it's `(drift - c) * steps`. If that's half a lap or more, the scheme is LOST,
  unless it's UNSTABLE. The Lag line gives that distance, unless it fails the same test of speeds.
- Weights whose sum is under 1e-9 in size have no drift, and aren't judged in this way.

The drift is that of long waves, so it can't say where faint short ones went. A wave that can be
followed is always judged by where it's found.

### Margins for rounding

A center that's short of a quarter of a cell, or of half a lap, by a millionth of a cell or less has
reached that limit.

Growth that's too small for rounding to show counts as stable. The limit is a gain in each step of
1, plus 1e-14 for each weight. So even centered is called stable when `|c|` is under about 2.4e-7.
For the average level, that margin is multiplied by the sum of the weights' sizes.

Two errors count as equal in the ranking if they differ by no more than a billionth of the larger,
plus 1e-15 (1e-13%) for each step.

The 1% limit on ripples and the 5% limit on error make no allowance for rounding. So a result that's
exactly on one of them can fall on either side.

### Orders and the Converges line

A run *counts* if it has a rank, and an error above rounding, which is 1e-13% for each step. A row's
order is log2(the error above it / its own error), from unrounded errors, if both runs count. Only
the runs that count are plotted.

The weights have an order too. Let k be how many cells a weight stands left of the middle. They
*pass test j* if the sum of `weight * k^j` is `c^j`, to within a billionth of the sum of those
terms' sizes. Their order is the largest p, up to 10, for which they pass tests 0 to p. It can
depend on the time step: fromm's is 2, but 3 at `-c 0.5`. The Converges line gives the first of
these answers that fits.

| Converges | When |
|-|-|
| NO. It's unstable. | A wavelength grows on the finest ring. |
| NO. Its weights don't add up to 1. | Test 0 fails. |
| NO. Its weights move the wave at the wrong speed. | Test 1 fails. |
| NO. Its weights make long waves grow. | Test 2 fails, with a sum below `c^2`. |
| yes. It's exact on every ring. | Every row's verdict is exact. |
| yes. Its weights have order 2. | Otherwise. The highest is "order 10 or more". |

Other growth that the finest ring doesn't show can still be missed.

If the last row's order is more than 0.2 below the weights', that last answer suggests a
smooth shape in place of a square or a triangle, or else finer rings.

## What's proved, and what's tested

What's *proved* has been checked by Stet's prover for every input. What's *tested* has only been
tried on examples and on random inputs. A run takes its steps singly, or many at a time in *leaps*
(see Speed).

### Proved
These hold for any weights, ring and number of steps.
- No scheme is accepted with a weight that's infinite, or not a number.
- Every run takes all of the steps, unless it's stopped with a value that has blown up.
- \* Each scheme gets its own run back. That starts from the shape's values, and ends with the
  numbers that its weights give cell by cell, bit for bit. A result nearer to zero than 1e-200
  counts as zero.
- \* A run stops at the first step that blows up, and at no other. No leap passes over one.
- Upwind at one cell per step, either way, gives exactly the shifted shape, and its verdict is
  "exact". No run gets that verdict unless every cell equals the shifted shape's.
- A run that was stopped gets no rank, and its verdict says that it blew up, and at which step. A
  scheme that was found to be unstable gets no rank either, and isn't called accurate or exact.
- If a wave can't be followed, its scheme has no rank when its calculated drift puts it half a lap
  or more out of place. A stable classic scheme keeps its rank when its wave can't be followed.
- Whichever way a wave goes, one that falls short should never be said to lead, or to be ahead.
  That's proved for a wave that was measured as behind, and for one that can't be followed and whose
  drift is short of `c`. The measuring is only tested.
- If the weights are found to add up to more than 0, and any wavelength has a speed, a wave is only
  said to be ahead if some calculated speed is above 100%, and only behind if one is below.
- The share of energy that a result is found to keep depends only on that result and the starting
  shape.
- A run that finishes is found to overshoot if its highest value is 0.01 or more above 1, or its
  lowest is that far below the shape's lowest level. Its Ripples line then doesn't begin with "no".
- Among the schemes that have a rank, none is ranked above one with a smaller error, and the least
  error gets rank 1. Two only share a rank if their errors are within rounding: a billionth of the
  larger, plus 1e-15 for each step.
- The ranking has one row for each scheme, with its own rank, error and verdict. The rows go by
  rank, with the unranked last, and ties in the order given. A report without `--refine` has that
  whole table.
- A verdict that lists faults lists just those that were measured. "Accurate" means that there were
  none, and that the error is under 5%.
- A wavelength is found to grow just when its calculated *gain*, what a step multiplies its height
  by, is above 1 by more than rounding. But if the weights' sizes are found to add up to 1 or less,
  the scheme is called stable without looking at its gains.
- With `--refine`, each ring is set up with twice the cells and steps of the one before, and gets
  just the results that a plain run would with the same weights. A scheme's table has a row for each
  ring, with that run's own cells, steps, error and verdict.
- A row shows no order unless its run and the one above both have a rank. The plot is given no point
  from a run that has none.

\* On 128 cells or more, with two or more weights that aren't zero, these two are proved **given one
fact about floats**: if two don't cancel to zero, their sum is at least 2^-54 of either in size.
That's true of IEEE arithmetic, and no change to this program's steps can make it false. But Stet's
prover doesn't know it, so it's tested at every exponent that a run can reach. It's
`floats_have_gaps` in [fade](src/fade.stet).

The proofs don't cover a crash, and they take Stet's parallel loops to give a plain loop's results.

The rules are the claims on `compare` in [comparison](src/comparison.stet). Those on energy,
overshoots and a wave's place are spelled out by `keeps_rules`, in [findings](src/findings.stet) and
[placement](src/placement.stet). The rest are the claims on `verdict` in
[diagnosis](src/diagnosis.stet), `ranks_follow_errors` in [ranking](src/ranking.stet), `read_all` in
[choices](src/choices.stet), `lag` in [experiment](src/experiment.stet), `growth` in
[spectrum](src/spectrum.stet), and those in [report](src/report.stet) and
[plain_report](src/plain_report.stet). Those of `--refine` are in [doubling](src/doubling.stet),
[refinement](src/refinement.stet) and [refined_report](src/refined_report.stet).
[textbook](src/textbook.stet) says what a step means, and src/proofs has the longer lemmas.

### Checked on every run
The program would stop if one of these were false. That they never are is only tested.
- Each value of a shape is 0, or from 1e-200 to 10 in size. Exactness and leaps rest on this.
- No error is negative, or not a number. The order of the ranks rests on this.

### Only tested
The rest of the lab has tests, but no proof.
- Tests check how the options, the schemes' names and the formulas are read. They also check the
  classic weights, of which only upwind's at one cell per step are proved.
- They check the shapes themselves, and the exact shape after a distance that isn't whole.
- They check how the error, the smearing, the ripples and the lag are measured, and where each
  becomes a fault. For the lag, that includes finding the two centers, and comparing them the right
  way round.
- They check a run's highest and lowest values, a shape's lowest level, the drift of a student's
  weights, and whether a wave can be followed.
- They check that a student's scheme keeps its rank if its drift puts a faint wave under half a lap
  out, and that errors which only differ by rounding are near enough to share a rank.
- They compare the gains and speeds, which decide whether a scheme is unstable, with real steps.
- They check the average level's margin, and that no classic scheme is said to make that level grow.
- They check how numbers are written, and the words of a verdict that lists faults, or is
  "distorted" or LOST.
- They check the plots, that the Smearing, Ripples and Lag lines get into the report, and how it's
  laid out and printed.
- With `--refine`, they check the refusals, the orders' values, the Converges line, where the plot's
  points go, and how the report is put together from the student's options.
- They check that a leftward run mirrors a rightward one, apart from rounding.
- They check that leaps are taken at all, and that no run panics.

The built program is also compared with a separate Python model, and its leaps with single steps, on
up to 60,000 cells and up to 50,000 steps.

## Speed

Schemes run side by side, and idle cores help with a large ring. On 128 cells or more, a scheme with
up to five weights, not counting zeros at the ends, takes up to a few hundred steps in each leap:
- [swell](src/swell.stet) works out how many steps can't blow up, and [fade](src/fade.stet) how many
  can't leave a negligible value, so that they needn't be tested for that.
- [pieces](src/pieces.stet) divides the ring into pieces that fit the cache. A level stretch, such
  as the ground beside a square, is stepped as one cell.
- [strands](src/strands.stet) is the vector code, which takes up to four steps for each load.

Smaller rings, wider schemes and runs that may be about to blow up take single steps, in
[ring](src/ring.stet).

These are the times for a full report on upwind, lax-friedrichs, lax-wendroff, beam-warming, fromm,
centered and a fourth-order scheme of five weights, at `-c 0.8`, on four cores with AVX-512.

| Cells | Laps | Square | Bell |
|-:|-:|-:|-:|
| 1,000 | 1 | 1 ms | 1 ms |
| 10,000 | 1 | 12 ms | 16 ms |
| 60,000 | 1 | 0.13 s | 0.48 s |
| 1,000 | 2,000 | | 0.31 s |

The largest takes 7 MB. Each cell needs 8 bytes for each scheme, and about 35 more. A scheme that
takes single steps needs another 16 while it does.

`--refine` usually takes about a third more time than a plain run on its finest ring. It keeps
every ring's results, so it needs up to twice the memory.

## Where the code is

A command passes through these modules in src. What both reports share is in report.

| Modules | What they do |
|-|-|
| main, choices, doubling | They read the options, and turn them into rings and schemes. |
| comparison, refinement | They compare the schemes on one ring, or on each ring of `--refine`. |
| experiment, spectrum | They take the steps, and work out each wavelength's gain and speed. |
| findings, placement | They measure a result, and say where its wave ended. |
| diagnosis, ranking | They give each scheme its verdict and its rank. |
| plain_report, refined_report, catalog | They write what the student reads. |

A module's tests are beside it. The tests of the whole command are in src/command, with a file for
each subject, and the reports that they expect are in test/reports. The scripts in test try the
built program. Run `stet prove` for the proofs, and `stet test --scripts` for all of the tests.
