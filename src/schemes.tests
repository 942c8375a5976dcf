import ./formula
import ./samples { HundredthsTo300 }

// Returns what one step leaves at x = 0, if the cells hold x to the given power.
fn stepped_power(weights: [F64], power: Int) -> F64 {
  var sum = 0.0
  for tap, weight in weights { sum += weight * F64(tap - weights.size / 2).powi(power) }
  sum
}

table order(classic: Classic) -> Int {
  :upwind or :lax_friedrichs or :centered or :downwind => 1
  :lax_wendroff or :beam_warming or :fromm             => 2
}

test "a scheme moves polynomials exactly, up to its order" (
  classic: Classic,
  step: HundredthsTo300,
) {
  c = each(1.0, -1.0) * F64(step) / 100.0
  for power in 0..=order(classic) {
    expect stepped_power(classic.weights(c), power).is_near((-c).powi(power), 1e-12)
  }
}

test "Fromm's scheme is the mean of Lax-Wendroff and Beam-Warming" (step: HundredthsTo300) {
  c = F64(step) / 100.0
  wendroff = Classic.lax_wendroff.weights(c)
  warming = Classic.beam_warming.weights(c)
  for tap, weight in Classic.fromm.weights(c) {
    expect weight.is_near((warming[tap] + (wendroff.get(tap - 1) else 0.0)) / 2.0, 1e-12)
  }
}

expect Classic.upwind.weights(0.25) == [0.25, 0.75, 0.0]
expect Classic.upwind.weights(-0.25) == [0.0, 0.75, 0.25]
expect Classic.lax_friedrichs.weights(0.5) == [0.75, 0.0, 0.25]
expect Classic.centered.weights(0.5) == [0.25, 1.0, -0.25]
expect Classic.downwind.weights(0.5) == [0.0, 1.5, -0.5]

test "the listed formulas give the weights that are used" (
  classic: Classic,
  step: HundredthsTo300,
) {
  c = each(1.0, -1.0) * F64(step) / 100.0
  listed = if c < 0.0 and leftward_formulas(classic) is some(own) { own } else { formulas(classic) }
  typed = formula.evaluate_list(listed, c)
  expect typed.size == classic.weights(c).size
  for tap, weight in classic.weights(c) { expect typed[tap].is_near(weight, 1e-14) }
}

fn is_shift(weights: Weights, time_step: F64) -> Bool {
  Scheme { name: "own", weights }.is_exact_shift(time_step)
}

test is_shift {
  [1.0, 0.0, 0.0], 1.0           => true
  [1.0, 0.0, 0.0, 0.0, 0.0], 2.0 => true
  [0.0, 0.0, 1.0], -1.0          => true
  [1.0, 0.0, 0.0], -1.0          => false
  [1.0, 0.0, 0.0], 2.0           => false
  [0.0, 0.0, 1.0], 1.0           => false
  [0.9, 0.0, 0.0], 1.0           => false
  [1.0, 0.0, 0.1], 1.0           => false
  [0.0, 0.0, 0.0], 1.0           => false
  [1.0], 0.5                     => false
}

fn own_drift(weights: Weights) -> F64? { Scheme { name: "own", weights }.drift(0.5) }

expect own_drift([0.0, 0.5, 0.5]) == -0.5
expect own_drift([0.9, 0.0, 0.0]) == 1.0
expect own_drift([-0.5, 0.0, 0.0, 0.0, 0.0]) == 2.0
expect own_drift([1e-9, 0.0, 0.0]) == 1.0
expect own_drift([-1e-9, 0.0, 0.0]) == 1.0
expect own_drift([9e-10, 0.0, 0.0]) is none
expect own_drift([0.5, 0.0, -0.5]) is none

test "the weights of every classic scheme drift at c" (classic: Classic, step: HundredthsTo300) {
  c = each(1.0, -1.0) * F64(step) / 100.0
  expect own_drift(classic.weights(c)) is some(drift) and drift.is_near(c, 1e-12)
}

fn wrong_power(weights: Weights, time_step: F64) -> Int? {
  Scheme { name: "own", weights }.first_wrong_power(time_step)
}

test wrong_power {
  [0.0], 0.5                      => 0
  [1.0], 0.5                      => 1
  [0.0, 0.5, 0.5], 0.5            => 1
  [1.0, 0.0, 0.0], 1.0            => none
  [0.5, 0.4999999991, 0.0], 0.5   => 2
  [0.5, 0.4999999989, 0.0], 0.5   => 0
  [0.5, 0.5, 0.0], 0.5000000004   => 2
  [0.5, 0.5, 0.0], 0.5000000006   => 1
  [0.75, 0.0, 0.25], 0.5000000009 => 2
}

test "a classic scheme has its textbook order, or more at a lucky time step" {
  (classic, direction) = (each(Classic.all), each(1.0, -1.0))
  for step in 1..=99 {
    c = direction * F64(step) / 100.0
    expected = if classic is :fromm and step == 50 { 3 } else { order(classic) }
    expect classic.scheme(c).first_wrong_power(c) == expected + 1
  }
}

test "weights that fit a polynomial through n cells have order n - 1" {
  reach = each(1..=6)
  size = 2 * reach + 1
  weights = List.filled_by(size, at => {
    var weight = 1.0
    for other in 0..size {
      if other != at { weight *= (0.3 - F64(reach - other)) / F64(other - at) }
    }

    weight
  })

  expect wrong_power(weights, 0.3) == if size <= 10 { size } else { none }
}
