import math { tau }
import ./measures
import ./ring { plain_step }
import ./samples { AnyRing, SmallRing }
import ./schemes { Classic }

type FewSteps = Int where 0 <= it <= 100
type Tenths = Int where 1 <= it <= 25

test "upwind at one cell per step is exact" (shape: Shape, cells: SmallRing, steps: u8) {
  setup = Setup { shape, cells, time_step: each(1.0, -1.0), steps }
  expect setup.run_all([Classic.upwind.scheme(setup.time_step)])
    == [Run { steps_taken: steps, blew_up: false, values: setup.exact(steps), lag: 0.0 }]
}

test "schemes share their start and their steps, and stop at the first that blows up" (
  shape: Shape,
  cells: SmallRing,
  tenths: Tenths,
  steps: FewSteps,
) {
  setup = Setup { shape, cells, time_step: F64(tenths) / 10.0, steps }
  check_classics(setup)
}

test "so do schemes that leap" (shape: Shape, extra: u8, tenths: Tenths, steps: FewSteps) {
  cells = strands.fewest_cells + extra % 64
  check_classics(Setup { shape, cells, time_step: F64(tenths) / 10.0, steps })
}

fn check_classics(setup: Setup) {
  entrants = Classic.all.map(classic => classic.scheme(setup.time_step))
  for at, result in setup.run_all(entrants) {
    var values = setup.shape.start(setup.cells), taken = 0
    while taken < setup.steps and values.all(value => value.abs() <= 10.0) {
      values = plain_step(values, entrants[at].weights)
      taken += 1
    }

    expect result.values == values
    expect result.steps_taken == taken
    expect result.blew_up == values.any(value => value.abs() > 10.0)
  }
}

fn run_with(setup: Setup, weights: Weights) -> Run {
  setup.run_all([Scheme { name: "own", weights }])[0]
}

test "a blow-up on the very last step counts" {
  steps = each(3, 4, 5)
  doubled = run_with(Setup { shape: :spike, cells: 8, time_step: 1.0, steps }, [2.0])
  expect (doubled.blew_up, doubled.steps_taken, doubled.values[4])
    == if steps == 3 { (false, 3, 8.0) } else { (true, 4, 16.0) }
}

test "lag counts whole laps, in either direction" (shape: Shape, cells: SmallRing, steps: u8) {
  setup = Setup { shape, cells, time_step: 1.0, steps }
  for tap in 0..5 {
    pace = 2 - tap
    lag = run_with(setup, List.filled_by(5, at => if at == tap { 1.0 } else { 0.0 })).lag
    expect lag is some(behind) and behind.is_near(F64((1 - pace) * steps), 1e-6)
  }
}

test "so it does on a ring that leaps" {
  (tap, steps) = (each(0..5), each(160, 171))
  setup = Setup { shape: :triangle, cells: 131, time_step: 1.0, steps }
  lag = run_with(setup, List.filled_by(5, at => if at == tap { 1.0 } else { 0.0 })).lag
  expect lag is some(behind) and behind.is_near(F64((tap - 1) * steps), 1e-6)
}

// Returns how many cells one real step moves a sine to the right.
fn move_of_sine(weights: Weights, cells: Size) -> F64 {
  angles = List.filled_by(cells, cell => tau * F64(cell) / F64(cells))
  sine = plain_step(angles.map(angle => angle.sin()), weights)[0]
  cosine = plain_step(angles.map(angle => angle.cos()), weights)[0]
  -sine.atan2(cosine) / tau * F64(cells)
}

test "a sine goes as far as its single steps add up to, however fast it is, or fading" (
  classic: Classic,
  cells: AnyRing,
  tenths: Tenths,
) {
  time_step = 0.23 * F64(tenths)
  share = each(1.0, 0.3)
  weights = classic.weights(time_step).map(weight => share * weight)

  // An unstable run has to end before its rounding errors have grown large enough to see.
  swelling = math.sum_of(classic.weights(time_step), weight => weight.abs())
  steps = (1e9.ln() / swelling.ln()).to_int_clamped(1, 60)
  setup = Setup { shape: :sine, cells, time_step, steps }
  run = run_with(setup, weights)
  if run.lag is some(lag) {
    expect lag.is_near(F64(steps) * (time_step - move_of_sine(weights, cells)), 1e-3)
  } else if share == 1.0 {
    expect run.blew_up or measures.highest(run.values) < 0.55
  }
}

expect steps_for_laps(1.0, 64, 0.8) == 80
expect steps_for_laps(1.0, 64, 0.7) == 91
expect steps_for_laps(0.001, 64, 0.8) == 1
expect steps_for_laps(1.0, 64, 1e-300) is none
expect steps_for_laps(1.0, 64, -0.7) == 91
