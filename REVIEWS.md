# Reviews

The three bugs below have since been mended, and so have the gaps about the Smearing line, "smears",
and "Converges: yes" when long waves grow. The owner chose to keep the other gaps, whose limits are
in README.md or NOTES.md.

## 2027-01-08, after leftward waves were added

### What I tried
- 20,000 random runs in both directions, on 8 to 200 cells, against a separate model that follows
  the wave at every step. Stability always agreed, and so did every stable run's error and any lag
  that it gave. 38 unstable runs differed in their error, their lag or the step of their blow-up.
- Some 25,000 more reports, on classic schemes for up to 100 laps and on students' likely slips,
  looking for a verdict or a Lag line that disagrees with the weights' speeds.
- Odd time steps, names and formulas, the limits on distance, ten doublings and 10 million cells.
  Nothing panicked or was slow.

I found no break of SPEC.md's three rules.

### Bugs
1. **A wave that falls short is said to be ahead, or to lead,** once it has lost its shape. NOTES.md's
   rule 15 and the ticket rule that out. In each of these runs, every wavelength that has a speed is
   too slow, as the report's own speed row shows. So the right answer is "behind", or "can't be told".

   | Input | Even its fastest wavelength ends | The program says |
   |-|-|-|
   | `-c -0.1` (see centered) | 0.1 cells behind | "YES, in reverse. The wave's center is 1.86 cells ahead." |
   | `--shape triangle -c -0.2 centered` | 0.11 behind | 6.79 cells ahead |
   | `--shape sine --cells 128 -c -0.8 centered` | 0.12 behind | 5.29 cells ahead |
   | `--shape bell --cells 32 -c -0.1 --laps 15 lax-wendroff` | 3.05 behind | "smears, ripples, leads", 1.83 cells ahead |
   | `-c -0.1 --laps 60 lax-wendroff` | 6.1 behind | "smears, ripples, leads", 0.32 cells ahead |

   The last is said to be 11.27 cells behind after 45 laps, so it seems to catch up. The numbers do
   fit README.md's definition, by the center of energy. The first and last also happen with `-c 0.1`,
   so the owner may have to choose between this rule and leaving rightward reports as they were.
2. **At a large time step, the average level is said to grow when it doesn't.** With
   `-c 23.1 lax-wendroff`, the Stability line has "and so does the average level". Lax-Wendroff's
   weights add up to 1 for any `c`, so by rule 5 it should name only the wavelengths.
   `-c 33.3 beam-warming fromm` does the same. This is minor, as these schemes are unstable anyway.

### Gaps for the owner to decide
These follow the written rules, but could mislead a student.
- **A LOST scheme gets its rank back by running longer.** `--shape packet -c 0.1 lax-wendroff` is LOST
  with `--laps 6`, at 70.63 cells behind. With `--laps 8` it can't be followed, and is ranked.
- **A scheme that wipes out the wave is ranked.** `--shape packet lax-wendroff zero=0` puts zero
  (100.0%) above lax-wendroff (122.4%). The slip `sign=c,c-1,0` has no drift, so it's ranked too.
- **"Try finer rings" can be bad advice for a packet.** With
  `--shape packet --refine 7 f=3/256,-25/256,150/256,150/256,-25/256,3/256,0`, the order reaches 5.00
  and then falls to 4.75 and 2.14. The report says to try finer rings to see order 5.
- **A spike that ends between cells skews the Smearing line.** `--shape spike --steps 1 still=1`
  changes no cell, but "keeps 203.2% of the wave's energy". Lax-wendroff loses some, and "keeps 145.2%".
- **Growth below the limit is missed.** `-c 1e-7 --steps 100 --refine 1 centered` is "accurate", with
  "Converges: yes". `--cells 10000 -c 1.01 lax-wendroff` leaves out its two longest growing wavelengths.
- **An unstable run's verdict can differ from its mirror image's.** `--shape sine --cells 128 centered`
  BLEW UP with `-c 0.8`, but "hasn't blown up yet" with `-c -0.8`.

## 2027-01-08, a second look, where the first didn't go

### What I tried
All of these agreed:
- 2,500 sets of random weights on 128 to about 130,000 cells, each run again with two negligible
  weights added to force single steps. Also 200,001 cells on one core and on four.
- 3,000 rightward command lines, against the program as it was before leftward waves (rule 14).
- 1,000 `--refine` reports: each row against a plain run, and each plotted mark against its row.
- 4,000 classic reports against a separate model of the plot's stars, the table of wavelengths, and
  the wavelengths that are said to grow.

I also tried runs that end exactly on a verdict's limit, odd and even numbers of steps, weights
copied from a calculator, 5,000 schemes, 2,001 weights, 100,000 laps, a full disk and a ring too
large for memory. Nothing panicked or took over 4 seconds. I found no break of SPEC.md's three rules.

### Bugs
The two above are still open. This one is new, and minor.
1. **A wave that's exactly half a lap out can be ranked.** With
   `--shape spike -c 0.6 --steps 20 back=0,0,1`, the spike should go 12 cells right, and is copied 20
   cells left. That's 32 cells out of 64, so by README.md it's LOST, and has no rank. The program
   says "32 cells behind", calls it "lags", and ranks it. 37 of 1,296 such rightward runs were ranked.
   - `--shape sine --cells 100 -c 0.25 --steps 40 --refine 3 back=0,0,1` is exactly half a lap out on
     all four rings. Only the last row is LOST. The others say "lags", and two of them have an order.
   - The quarter-cell limit slips too. `--shape sine --cells 50 -c 0.25 --steps 1 still=1` is exactly
     0.25 cells behind, so it lags, as the program says on 64 cells. On 50 it's called "accurate".

   NOTES.md allows such a slip between a leftward run and its mirror image, but these go right.

### Gaps for the owner to decide
- **The default square's "smears" comes and goes with where it ends.** The gap above about a spike
  reaches everyday runs, and changes verdicts. Lax-wendroff has lost 7.3% of its starting energy after
  50, 51 or 52 steps. It "smears" at 50 and 52, but `--steps 51 lax-wendroff` says "no. It keeps
  96.6%". Every odd count from 15 to 99 misses a loss of over 5%. With plain `-c 0.95`, lax-wendroff
  loses 6.3% and doesn't smear, and beam-warming loses 1.1% but "keeps 102.6%". The share is of the
  exact shape's energy where it ends, which README.md doesn't say. I don't call it a bug, because the
  owner's example `--steps 1 centered` has the same measure.
- **"Converges: yes" can be said of a scheme that doesn't converge,** when only waves longer than the
  finest ring grow. `--shape sine --cells 16 -c 0.25 --refine 2 lw=0.1562,0.9376,-0.0938`, which is
  Lax-Wendroff to four decimals, gets "yes". With `--refine 3` it gets "NO. It's unstable." So does
  `--shape sine -c 0.001 'sou=-c/2,2*c,1-3*c/2,0,0'`, with `--refine 1` and then 2.
- **Weights from a ten-digit calculator pass as adding up to 1, but don't act like it.** With
  `--shape sine -c 0.3333333333 --refine 8 a=0.2222222222,0.8888888888,-0.1111111111`, the error
  doubles on the last ring, yet the report says "yes" and "Try finer rings". And
  `m=0.1666666667,0.6666666667,0.1666666667` is UNSTABLE, without the sentence about its sum.
- **A tie is named as "the fastest".** With `-c 1 --steps 3 m=0,0,1.1`, every wavelength grows by
  x1.1, but "The fastest is 4.92 cells".
