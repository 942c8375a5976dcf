import ./comparison { compare, diagnosed, one_lap }
import ./diagnosis { Diagnosis, Verdict, diagnose }
import ./findings { Truth }
import ./ranking { rank }
import ./samples { HundredthsTo100, SmallRing }
import ./schemes { Classic }
import ./shapes { Shape }

test "a sine lags by as much as its speed predicts" (step: HundredthsTo100) {
  setup = Setup { shape: :sine, cells: 16, time_step: F64(step) / 100.0, steps: 60 }
  weights = Classic.lax_wendroff.weights(setup.time_step)
  speed = spectrum.speed(weights, 16, 1, setup.time_step) else panic("it has a speed")
  expect diagnosed(setup, :lax_wendroff).outcome is :finished(found)
    and found.placement.lag() is some(lag)
    and lag.is_near((1.0 - speed) * setup.distance(60), 1e-9)
}

test "a wave that outruns its scheme's reach isn't a lap behind" {
  setup = Setup { shape: :sine, cells: 64, time_step: 2.5, steps: 20 }
  expect diagnosed(setup, :upwind).outcome is :finished(found)
    and found.placement.lag() is some(lag)
    and lag.is_near(0.47, 0.01)
}

test "a wave that has faded away isn't blamed for lag" {
  expect diagnosed(one_lap(:packet, 0.5), :lax_friedrichs).verdict() == :faulty([:smears])
}

test "a wave that can be followed is judged by where it's found, whatever its weights say" {
  setup = one_lap(:square, 0.5)
  values = setup.exact(setup.steps).map(value => 0.99 * value)
  run = Run { steps_taken: setup.steps, blew_up: false, values, lag: 3.0 }
  backward = Scheme { name: "back", weights: [0.0, 0.5, 0.5] }
  expect diagnose(setup, Truth(setup), backward, none, run).verdict() == :faulty([:lags])
}

test "a center reaches a limit from a millionth of a cell short of it, behind or ahead" (
  cells: SmallRing,
  more_steps: u8,
) {
  // Each step shifts a sine `pace` cells to the right, and the true one ends `gap` further right.
  (pace, side, short_by) = (each(-1..=1), each(1.0, -1.0), each(0.0, 0.9e-6, 1.1e-6))
  is_half_lap = each(false, true)
  gap = side * ((if is_half_lap { F64(cells) / 2.0 } else { 0.25 }) - short_by)
  steps = 1 + Int(more_steps)
  time_step = F64(pace) + gap / F64(steps)
  if time_step == 0.0 { return }

  weights = List.filled_by(3, at => if 1 - at == pace { 1.0 } else { 0.0 })
  setup = Setup { shape: :sine, cells, time_step, steps }
  verdict = compare(setup, [Scheme { name: "own", weights }])[0].verdict()
  misplaced = Verdict.faulty([if gap * time_step > 0.0 { :lags } else { :leads }])
  has_reached = short_by < 1e-6
  if is_half_lap {
    expect verdict == if has_reached { :lost } else { misplaced }
  } else {
    expect (verdict == misplaced) == has_reached
  }
}

test "a wave is lost from half a lap out of place" {
  setup = Setup { shape: :bell, cells: 64, time_step: 0.5, steps: each(62, 66) }
  still = compare(setup, [Scheme { name: "still", weights: [1.0] }])[0]
  expect still.verdict() == if setup.steps < 64 { :faulty([:lags]) } else { :lost }
}

test "a wave that stands still for a lap has no error, and no rank" {
  diagnoses = compare(one_lap(:square, 0.5), [Scheme { name: "still", weights: [1.0] }])
  expect diagnoses[0].outcome is :finished(found) and found.error == 0.0
  expect diagnoses[0].verdict() == :lost
  expect rank(diagnoses[0], diagnoses) is none
}

test "after a lap, a scheme that only averages has a rank, and its mirror image has none" (
  shape: Shape,
  cells: SmallRing,
  step: HundredthsTo100,
) {
  time_step = each(1.0, -1.0) * F64(step) / 100.0
  setup = Setup { shape, cells, time_step, steps: 100 * cells / step }
  forward = each(Classic.upwind, :lax_friedrichs).scheme(setup.time_step)
  backward = Scheme { name: "back", weights: forward.weights.reversed() }
  diagnoses = compare(setup, [forward, backward])
  expect diagnoses.map(entry => rank(entry, diagnoses)) == [1, none]
}

// Judges a scheme as if its run had left a wave that's too faint, or too spread out, to follow.
fn unfollowed(setup: Setup, scheme: Scheme) -> Diagnosis {
  is_faint = each(true, false)
  run = Run {
    steps_taken: setup.steps,
    blew_up: false,
    values: setup.exact(setup.steps).map(value => value * if is_faint { 0.05 } else { 0.5 }),
    lag: if is_faint { 0.0 } else { none },
  }

  diagnose(setup, Truth(setup), scheme, spectrum.growth(scheme.weights, setup.cells), run)
}

type Tenths = Int where -2 <= it <= 4

test "a wave that can't be followed is lost from the step when its weights put it half a lap out" (
  tenths: [Tenths; 5],
  cells: SmallRing,
  step: HundredthsTo100,
) {
  // Whole numbers make this exact. Each step puts the wave `slip / half_lap` half laps out.
  [far_left, left, _, right, far_right] = tenths
  slip = (step * tenths.sum() - 100 * (2 * far_left + left - right - 2 * far_right)).abs()
  half_lap = 50 * cells * tenths.sum().abs()
  steps = max(half_lap.ceil_div(max(slip, 1)), 1) + each(-1, 0, 1000)
  is_lost = tenths.sum() != 0 and steps * slip >= half_lap

  setup = Setup { shape: :square, cells, time_step: F64(step) / 100.0, steps }
  entry = unfollowed(setup, Scheme { name: "own", weights: tenths.map(part => F64(part) / 10.0) })
  expect entry.outcome is :finished(found) and found.placement.is_lost() == is_lost
  expect (rank(entry, [entry]) is none) == (is_lost or entry.growth is not none)
  if entry.growth is none {
    expect entry.verdict() == if is_lost { :lost } else { :faulty([:smears]) }
  } else {
    expect entry.verdict() == :unstable
  }
}

test "a stable classic scheme keeps its rank, however long its wave has been fading" (
  classic: Classic,
  cells: SmallRing,
  step: HundredthsTo100,
  steps: u32,
) {
  limit = classic.stable_up_to else return
  setup = Setup { shape: :square, cells, time_step: limit * F64(step) / 100.0, steps }
  original = classic.scheme(setup.time_step)
  entry = unfollowed(setup, each(original, Scheme { name: "copy", weights: original.weights }))
  expect rank(entry, [entry]) == 1
}
