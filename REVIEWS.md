# Reviews

## 2027-01-08, after leftward waves were added

### What I tried
- 20,000 random runs in both directions, on 8 to 200 cells, against a separate model that follows
  the wave at every step. Stability always agreed, and so did every stable run's error and any lag
  that it gave. 38 unstable runs differed in their error, their lag or the step of their blow-up.
- Some 25,000 more reports, on classic schemes for up to 100 laps and on students' likely slips,
  looking for a verdict or a Lag line that disagrees with the weights' speeds.
- Odd time steps, names and formulas, the limits on distance, ten doublings and 10 million cells.
  Nothing panicked or was slow.

I found no break of SPEC.md's three rules.

### Bugs
1. **A wave that falls short is said to be ahead, or to lead,** once it has lost its shape. NOTES.md's
   rule 15 and the ticket rule that out. In each of these runs, every wavelength that has a speed is
   too slow, as the report's own speed row shows. So the right answer is "behind", or "can't be told".

   | Input | Even its fastest wavelength ends | The program says |
   |-|-|-|
   | `-c -0.1` (see centered) | 0.1 cells behind | "YES, in reverse. The wave's center is 1.86 cells ahead." |
   | `--shape triangle -c -0.2 centered` | 0.11 behind | 6.79 cells ahead |
   | `--shape sine --cells 128 -c -0.8 centered` | 0.12 behind | 5.29 cells ahead |
   | `--shape bell --cells 32 -c -0.1 --laps 15 lax-wendroff` | 3.05 behind | "smears, ripples, leads", 1.83 cells ahead |
   | `-c -0.1 --laps 60 lax-wendroff` | 6.1 behind | "smears, ripples, leads", 0.32 cells ahead |

   The last is said to be 11.27 cells behind after 45 laps, so it seems to catch up. The numbers do
   fit README.md's definition, by the center of energy. The first and last also happen with `-c 0.1`,
   so the owner may have to choose between this rule and leaving rightward reports as they were.
2. **At a large time step, the average level is said to grow when it doesn't.** With
   `-c 23.1 lax-wendroff`, the Stability line has "and so does the average level". Lax-Wendroff's
   weights add up to 1 for any `c`, so by rule 5 it should name only the wavelengths.
   `-c 33.3 beam-warming fromm` does the same. This is minor, as these schemes are unstable anyway.

### Gaps for the owner to decide
These follow the written rules, but could mislead a student.
- **A LOST scheme gets its rank back by running longer.** `--shape packet -c 0.1 lax-wendroff` is LOST
  with `--laps 6`, at 70.63 cells behind. With `--laps 8` it can't be followed, and is ranked.
- **A scheme that wipes out the wave is ranked.** `--shape packet lax-wendroff zero=0` puts zero
  (100.0%) above lax-wendroff (122.4%). The slip `sign=c,c-1,0` has no drift, so it's ranked too.
- **"Try finer rings" can be bad advice for a packet.** With
  `--shape packet --refine 7 f=3/256,-25/256,150/256,150/256,-25/256,3/256,0`, the order reaches 5.00
  and then falls to 4.75 and 2.14. The report says to try finer rings to see order 5.
- **A spike that ends between cells skews the Smearing line.** `--shape spike --steps 1 still=1`
  changes no cell, but "keeps 203.2% of the wave's energy". Lax-wendroff loses some, and "keeps 145.2%".
- **Growth below the limit is missed.** `-c 1e-7 --steps 100 --refine 1 centered` is "accurate", with
  "Converges: yes". `--cells 10000 -c 1.01 lax-wendroff` leaves out its two longest growing wavelengths.
- **An unstable run's verdict can differ from its mirror image's.** `--shape sine --cells 128 centered`
  BLEW UP with `-c 0.8`, but "hasn't blown up yet" with `-c -0.8`.
