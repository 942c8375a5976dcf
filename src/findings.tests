import ./comparison { compare, diagnosed }
import ./samples { HundredthsTo100, SmallRing, true_values }
import ./schemes { Classic }
import ./shapes { Shape }
import ./spectrum

pub const faultless = Findings {
  is_exact: false,
  is_stable: true,
  error: 0.049,
  energy_kept: 0.951,
  exact_energy_kept: 1.0,
  false_crests: 0,
  overshoots: false,
  placement: :followed(0.24),
}

test "a sine keeps the energy that its gain predicts" (step: HundredthsTo100, steps: u8) {
  setup = Setup { shape: :sine, cells: 16, time_step: F64(step) / 100.0, steps }
  gain = spectrum.response(Classic.upwind.weights(setup.time_step), 16, 1).gain
  expect diagnosed(setup, :upwind).outcome is :finished(found)
    and found.energy_kept.is_near(gain.powi(2 * Int(steps)), 1e-9)
}

test "any shape smears from a loss of exactly 5%, and is only faint below 1%" (
  shape: Shape,
  cells: SmallRing,
) {
  kept = each(0.95, 0.01) + each(-1e-9, 0.0, 1e-9)
  setup = Setup { shape, cells, time_step: 1.0, steps: 1 }
  entry = compare(setup, [Scheme { name: "dim", weights: [kept.sqrt(), 0.0, 0.0] }])[0]
  :finished(found) = entry.outcome else panic("it only fades")
  expect found.smears() == (kept <= 0.95)
  expect (found.placement.lag() is none) == (kept < 0.01)
}

test "an overshoot that may be growth doesn't excuse a scheme's smearing" {
  overshooting = Findings { ..faultless, error: 0.05, overshoots: true }
  expect not overshooting.smears()
  expect Findings { ..overshooting, is_stable: false }.smears()
}

test "a false crest or an overshoot is a ripple from 1% of the height" {
  setup = Setup { shape: :square, cells: 64, time_step: 0.5, steps: 0 }
  (cell, direction) = each((3, 1.0), (3, -1.0), (32, 1.0), (32, -1.0))
  depth = each(0.009, 0.011)
  var values = setup.exact(0)
  values[cell] += direction * depth
  run = Run { steps_taken: 0, blew_up: false, values, lag: 0.0 }
  found = examine(setup, Classic.upwind.scheme(0.5), run, Truth(setup), is_stable: true)
  expect found.ripples() == (depth > 0.01)
}

test "any shape ripples from 1% beyond the range of its true values" (
  shape: Shape,
  cells: SmallRing,
) {
  seen = true_values(shape, cells)
  setup = Setup { shape, cells, time_step: 0.5, steps: 0 }
  beyond = each(0.009, 0.011)
  var values = setup.exact(0)
  values[0] = each(lowest(seen) - beyond, highest(seen) + beyond)
  run = Run { steps_taken: 0, blew_up: false, values, lag: 0.0 }
  found = examine(setup, Classic.upwind.scheme(0.5), run, Truth(setup), is_stable: true)
  expect found.overshoots == (beyond > 0.01)
}

test "upwind, which only averages, is never blamed for ripples" (
  shape: Shape,
  cells: SmallRing,
  step: HundredthsTo100,
  steps: u8,
) {
  setup = Setup { shape, cells, time_step: F64(step) / 100.0, steps }
  expect diagnosed(setup, :upwind).outcome is :finished(found) and not found.ripples()
}
