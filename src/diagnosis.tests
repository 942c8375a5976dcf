import ./samples { HundredthsTo100, SmallRing, true_values }
import ./schemes { Classic }
import ./shapes { Shape }

fn one_lap(shape: Shape, time_step: F64) -> Setup {
  steps = experiment.steps_for_laps(1.0, 64, time_step) else panic("a lap can be counted")
  Setup { shape, cells: 64, time_step, steps }
}

fn ranks(setup: Setup, classics: [Classic]) -> List<Int?> {
  diagnoses = compare(setup, classics.map(classic => classic.scheme(setup.time_step)))
  diagnoses.map(diagnosis => diagnosis.rank(diagnoses))
}

test "the least error comes first, and a run that blew up has no rank" {
  expect ranks(one_lap(:bell, 0.8), [:lax_friedrichs, :downwind, :lax_wendroff, :upwind])
    == [3, none, 1, 2]
}

test "equal errors share a place" {
  expect ranks(one_lap(:square, 1.0), [:upwind, :lax_wendroff, :centered]) == [1, 1, none]
}

test "mirror images tie, though they round differently" {
  expect ranks(one_lap(:square, 0.5), [:upwind, :lax_wendroff, :beam_warming]) == [3, 1, 1]
}

test "they tie on a fine ring too, where the errors are tiny but real ones still count" {
  setup = Setup { shape: :sine, cells: 10_000, time_step: 0.5, steps: 400 }
  expect ranks(setup, [:upwind, :lax_wendroff, :beam_warming, :fromm]) == [4, 2, 2, 1]
}

test "a run that blew up doesn't win even when it's alone" {
  expect ranks(one_lap(:square, 1.5), [:upwind]) == [none]
}

test "an unstable scheme has no rank, even while its error is the least" {
  setup = Setup { shape: :sine, cells: 64, time_step: 1.01, steps: 5 }
  expect ranks(setup, [:lax_wendroff, :beam_warming]) == [none, 1]
}

fn diagnosed(setup: Setup, classic: Classic) -> Diagnosis {
  compare(setup, [classic.scheme(setup.time_step)])[0]
}

test "the classic schemes get their textbook verdicts" {
  expect diagnosed(one_lap(:square, 1.0), :upwind).verdict() == :exact
  expect diagnosed(one_lap(:square, 0.8), :upwind).verdict() == :faulty([:smears])
  expect diagnosed(one_lap(:bell, 0.8), :lax_wendroff).verdict() == :faulty([:ripples, :lags])
  expect diagnosed(one_lap(:bell, 0.5), :beam_warming).verdict() == :faulty([:ripples, :leads])
  expect diagnosed(one_lap(:sine, 0.8), :lax_wendroff).verdict() == :accurate
  expect diagnosed(one_lap(:square, 0.8), :centered).verdict() == :blew_up
  expect diagnosed(one_lap(:sine, 0.1), :centered).verdict() == :unstable
}

test "Lax-Friedrichs splits a spike between odd and even cells, without overshooting" {
  expect diagnosed(one_lap(:spike, 0.5), :lax_friedrichs).verdict()
    == :faulty([:smears, :ripples, :leads])
}

test "upwind, which only averages, is never blamed for ripples" (
  shape: Shape,
  cells: SmallRing,
  step: HundredthsTo100,
  steps: u8,
) {
  setup = Setup { shape, cells, time_step: F64(step) / 100.0, steps }
  expect diagnosed(setup, :upwind).outcome is :finished(findings) and not findings.ripples()
}

test "a scheme ties with a copy whose weights are rounded the other way" (
  classic: Classic,
  shape: Shape,
  small: SmallRing,
  step: HundredthsTo100,
  steps: u8,
) {
  setup = Setup { shape, cells: 3 * small, time_step: F64(step) / 100.0, steps }
  original = classic.scheme(setup.time_step)
  toward = each(-9.0, 9.0)
  weights =
    original.weights.map(weight => if weight == 0.0 { 0.0 } else { weight.nextafter(toward) })
  diagnoses = compare(setup, [original, Scheme { name: "copy", weights }])
  expect diagnoses[0].rank(diagnoses) == diagnoses[1].rank(diagnoses)
}

test "a sine keeps the energy that its gain predicts" (step: HundredthsTo100, steps: u8) {
  setup = Setup { shape: :sine, cells: 16, time_step: F64(step) / 100.0, steps }
  gain = spectrum.response(Classic.upwind.weights(setup.time_step), 16, 1).gain
  expect diagnosed(setup, :upwind).outcome is :finished(findings)
    and findings.energy_kept.is_near(gain.powi(2 * Int(steps)), 1e-9)
}

test "a sine lags by as much as its speed predicts" (step: HundredthsTo100) {
  setup = Setup { shape: :sine, cells: 16, time_step: F64(step) / 100.0, steps: 60 }
  weights = Classic.lax_wendroff.weights(setup.time_step)
  speed = spectrum.speed(weights, 16, 1, setup.time_step) else panic("it has a speed")
  expect diagnosed(setup, :lax_wendroff).outcome is :finished(findings)
    and findings.placement.lag() is some(lag)
    and lag.is_near((1.0 - speed) * setup.distance(60), 1e-9)
}

test "a wave that outruns its scheme's reach isn't a lap behind" {
  setup = Setup { shape: :sine, cells: 64, time_step: 2.5, steps: 20 }
  expect diagnosed(setup, :upwind).outcome is :finished(findings)
    and findings.placement.lag() is some(lag)
    and lag.is_near(0.47, 0.01)
}

test "a wave that stands still for a lap has no error, and no rank" {
  diagnoses = compare(one_lap(:square, 0.5), [Scheme { name: "still", weights: [1.0] }])
  expect diagnoses[0].outcome is :finished(findings) and findings.error == 0.0
  expect diagnoses[0].verdict() == :lost
  expect diagnoses[0].rank(diagnoses) is none
}

test "a wave that has faded away isn't blamed for lag" {
  expect diagnosed(one_lap(:packet, 0.5), :lax_friedrichs).verdict() == :faulty([:smears])
}

test "blurred cliffs are smearing, even if they cost little energy" {
  setup = Setup { shape: :square, cells: 1000, time_step: 0.5, steps: 200 }
  blurred = diagnosed(setup, :upwind)
  expect blurred.outcome is :finished(findings) and findings.energy_kept > 0.95
  expect blurred.verdict() == :faulty([:smears])
  expect diagnosed(setup, :lax_wendroff).verdict() == :faulty([:ripples])
}

test "upwind at one cell per step is always called exact, and comes first" (
  shape: Shape,
  cells: SmallRing,
  steps: u8,
) {
  setup = Setup { shape, cells, time_step: each(1.0, -1.0), steps }
  diagnoses = compare(setup, Classic.all.map(classic => classic.scheme(setup.time_step)))
  expect diagnoses[0].verdict() == :exact
  expect diagnoses[0].rank(diagnoses) == 1
  expect diagnoses[0].outcome is :finished(findings) and findings.faults().is_empty()
}

const faultless = Findings {
  is_exact: false,
  is_stable: true,
  error: 0.049,
  energy_kept: 0.951,
  exact_energy_kept: 1.0,
  false_crests: 0,
  overshoots: false,
  placement: :followed(0.24),
}

fn verdict_for(findings: Findings) -> Verdict {
  setup = Setup { shape: :square, cells: 8, time_step: 0.5, steps: 0 }
  Diagnosis { ..diagnosed(setup, :upwind), outcome: :finished(findings) }.verdict()
}

test "each fault starts where the README says" {
  expect verdict_for(faultless) == :accurate
  expect verdict_for(Findings { ..faultless, energy_kept: 0.949 }) == :faulty([:smears])
  expect verdict_for(Findings { ..faultless, error: 0.05 }) == :faulty([:smears])
  expect verdict_for(Findings { ..faultless, error: 0.05, energy_kept: 0.999 }) == :distorted
  expect verdict_for(Findings { ..faultless, placement: :followed(0.25) }) == :faulty([:lags])
  expect verdict_for(Findings { ..faultless, placement: :followed(-0.24) }) == :accurate
  expect verdict_for(Findings { ..faultless, placement: :followed(-0.25) }) == :faulty([:leads])
}

test "a loss is excused with an error under 5%, and over 95% of the exact shape's energy" {
  halved = Findings { ..faultless, energy_kept: 0.476, exact_energy_kept: 0.5 }
  expect verdict_for(halved) == :accurate
  expect verdict_for(Findings { ..halved, energy_kept: 0.475 }) == :faulty([:smears])
  expect verdict_for(Findings { ..halved, error: 0.05 }) == :faulty([:smears])
}

test "any shape smears from a loss of exactly 5%, and is only faint below 1%" (
  shape: Shape,
  cells: SmallRing,
) {
  kept = each(0.95, 0.01) + each(-1e-9, 0.0, 1e-9)
  setup = Setup { shape, cells, time_step: 1.0, steps: 1 }
  entry = compare(setup, [Scheme { name: "dim", weights: [kept.sqrt(), 0.0, 0.0] }])[0]
  :finished(findings) = entry.outcome else panic("it only fades")
  expect findings.smears() == (kept <= 0.95)
  expect (findings.placement.lag() is none) == (kept < 0.01)
}

test "an overshoot that may be growth doesn't excuse a scheme's smearing" {
  overshooting = Findings { ..faultless, error: 0.05, overshoots: true }
  expect not overshooting.smears()
  expect Findings { ..overshooting, is_stable: false }.smears()
}

test "a false crest or an overshoot is a ripple from 1% of the height" {
  setup = Setup { shape: :square, cells: 64, time_step: 0.5, steps: 0 }
  (cell, direction) = each((3, 1.0), (3, -1.0), (32, 1.0), (32, -1.0))
  depth = each(0.009, 0.011)
  var values = setup.exact(0)
  values[cell] += direction * depth
  run = Run { steps_taken: 0, blew_up: false, values, lag: 0.0 }
  findings = examine(setup, Classic.upwind.scheme(0.5), run, Truth(setup), is_stable: true)
  expect findings.ripples() == (depth > 0.01)
}

test "any shape ripples from 1% beyond the range of its true values" (
  shape: Shape,
  cells: SmallRing,
) {
  seen = true_values(shape, cells)
  setup = Setup { shape, cells, time_step: 0.5, steps: 0 }
  beyond = each(0.009, 0.011)
  var values = setup.exact(0)
  values[0] = each(lowest(seen) - beyond, highest(seen) + beyond)
  run = Run { steps_taken: 0, blew_up: false, values, lag: 0.0 }
  findings = examine(setup, Classic.upwind.scheme(0.5), run, Truth(setup), is_stable: true)
  expect findings.overshoots == (beyond > 0.01)
}

test "a packet that dips far below its true troughs ripples, on a small ring too" {
  setup = Setup { shape: :packet, cells: 16, time_step: 0.1, steps: 16 }
  expect diagnosed(setup, :lax_wendroff).verdict() == :faulty([:smears, :ripples, :lags])
}

test "a wave is lost from half a lap out of place" {
  setup = Setup { shape: :bell, cells: 64, time_step: 0.5, steps: each(62, 66) }
  still = compare(setup, [Scheme { name: "still", weights: [1.0] }])[0]
  expect still.verdict() == if setup.steps < 64 { :faulty([:lags]) } else { :lost }
}

test "a center reaches a limit from a millionth of a cell short of it, behind or ahead" (
  cells: SmallRing,
  more_steps: u8,
) {
  // Each step shifts a sine `pace` cells to the right, and the true one ends `gap` further right.
  (pace, side, short_by) = (each(-1..=1), each(1.0, -1.0), each(0.0, 0.9e-6, 1.1e-6))
  is_half_lap = each(false, true)
  gap = side * ((if is_half_lap { F64(cells) / 2.0 } else { 0.25 }) - short_by)
  steps = 1 + Int(more_steps)
  time_step = F64(pace) + gap / F64(steps)
  if time_step == 0.0 { return }

  weights = List.filled_by(3, at => if 1 - at == pace { 1.0 } else { 0.0 })
  setup = Setup { shape: :sine, cells, time_step, steps }
  verdict = compare(setup, [Scheme { name: "own", weights }])[0].verdict()
  misplaced = Verdict.faulty([if gap * time_step > 0.0 { :lags } else { :leads }])
  has_reached = short_by < 1e-6
  if is_half_lap {
    expect verdict == if has_reached { :lost } else { misplaced }
  } else {
    expect (verdict == misplaced) == has_reached
  }
}

test "after a lap, a scheme that only averages has a rank, and its mirror image has none" (
  shape: Shape,
  cells: SmallRing,
  step: HundredthsTo100,
) {
  time_step = each(1.0, -1.0) * F64(step) / 100.0
  setup = Setup { shape, cells, time_step, steps: 100 * cells / step }
  forward = each(Classic.upwind, :lax_friedrichs).scheme(setup.time_step)
  backward = Scheme { name: "back", weights: forward.weights.reversed() }
  diagnoses = compare(setup, [forward, backward])
  expect diagnoses.map(entry => entry.rank(diagnoses)) == [1, none]
}

// Judges a scheme as if its run had left a wave that's too faint, or too spread out, to follow.
fn unfollowed(setup: Setup, scheme: Scheme) -> Diagnosis {
  is_faint = each(true, false)
  run = Run {
    steps_taken: setup.steps,
    blew_up: false,
    values: setup.exact(setup.steps).map(value => value * if is_faint { 0.05 } else { 0.5 }),
    lag: if is_faint { 0.0 } else { none },
  }

  diagnose(setup, Truth(setup), scheme, spectrum.growth(scheme.weights, setup.cells), run)
}

type Tenths = Int where -2 <= it <= 4

test "a wave that can't be followed is lost from the step when its weights put it half a lap out" (
  tenths: [Tenths; 5],
  cells: SmallRing,
  step: HundredthsTo100,
) {
  // Whole numbers make this exact. Each step puts the wave `slip / half_lap` half laps out.
  [far_left, left, _, right, far_right] = tenths
  slip = (step * tenths.sum() - 100 * (2 * far_left + left - right - 2 * far_right)).abs()
  half_lap = 50 * cells * tenths.sum().abs()
  steps = max(half_lap.ceil_div(max(slip, 1)), 1) + each(-1, 0, 1000)
  is_lost = tenths.sum() != 0 and steps * slip >= half_lap

  setup = Setup { shape: :square, cells, time_step: F64(step) / 100.0, steps }
  entry = unfollowed(setup, Scheme { name: "own", weights: tenths.map(part => F64(part) / 10.0) })
  expect entry.outcome is :finished(findings) and findings.placement.is_lost() == is_lost
  expect (entry.rank([entry]) is none) == (is_lost or entry.growth is not none)
  if entry.growth is none {
    expect entry.verdict() == if is_lost { :lost } else { :faulty([:smears]) }
  } else {
    expect entry.verdict() == :unstable
  }
}

test "a stable classic scheme keeps its rank, however long its wave has been fading" (
  classic: Classic,
  cells: SmallRing,
  step: HundredthsTo100,
  steps: u32,
) {
  limit = classic.stable_up_to else return
  setup = Setup { shape: :square, cells, time_step: limit * F64(step) / 100.0, steps }
  original = classic.scheme(setup.time_step)
  entry = unfollowed(setup, each(original, Scheme { name: "copy", weights: original.weights }))
  expect entry.rank([entry]) == 1
}

test "a wave that can be followed is judged by where it's found, whatever its weights say" {
  setup = one_lap(:square, 0.5)
  values = setup.exact(setup.steps).map(value => 0.99 * value)
  run = Run { steps_taken: setup.steps, blew_up: false, values, lag: 3.0 }
  backward = Scheme { name: "back", weights: [0.0, 0.5, 0.5] }
  expect diagnose(setup, Truth(setup), backward, none, run).verdict() == :faulty([:lags])
}

fn is_same_lag(left: F64?, right: F64?) -> Bool {
  cells = left else return right is none
  right is some(other) and cells.is_near(other, 1e-6)
}

test "a leftward run is measured like its mirror image" (
  classic: Classic,
  shape: Shape,
  small: SmallRing,
  step: HundredthsTo100,
  steps: u8,
) {
  // An unstable scheme magnifies rounding, which differs between the two.
  taken = if classic.stable_up_to is none { steps % 8 } else { steps }
  rightward = Setup { shape, cells: 3 * small, time_step: F64(step) / 100.0, steps: taken }
  right = diagnosed(rightward, classic)
  left = diagnosed(Setup { ..rightward, time_step: -rightward.time_step }, classic)
  expect (left.run.blew_up, left.run.steps_taken) == (right.run.blew_up, right.run.steps_taken)
  expect left.growth?.bands == right.growth?.bands
  if left.outcome is :finished(found) and right.outcome is :finished(mirrored) {
    expect found.error.is_near(mirrored.error, 1e-9)
    expect found.energy_kept.is_near(mirrored.energy_kept, 1e-9)
    expect is_same_lag(found.placement.lag(), mirrored.placement.lag())
      and found.placement.is_lost() == mirrored.placement.is_lost()
  }
}
