import math
import random
import ./ring { plain_step }
import ./schemes { Classic }

type FewSteps = Int where 1 <= it <= 20

pub fn stencil_of(weights: Weights) -> Stencil {
  Stencil.of(weights) else panic("the weights have a pattern")
}

// Returns seven weights, with the pattern at any place among them. They add up to 1.
pub fn any_weights(edit rng: random.Rng, pattern: Pattern) -> Weights {
  size = match pattern {
    :one => 1
    :two => 2
    :two_apart | :three => 3
    :four | :four_like_ends => 4
    :five => 5
  }

  var taps = List.filled_by(size, _ => rng.float() - 0.15)
  if pattern is :two_apart { taps[1] = 0.0 }
  if pattern is :four_like_ends { taps[3] = taps[0] }
  first = rng.below(8 - size)
  var weights = List.filled(7, 0.0)
  for at, tap in taps { weights[first + at] = tap / math.sum(taps) }
  weights
}

test "the zeros at the ends are dropped" {
  stencils = Classic.all.map(classic => stencil_of(classic.weights(0.8)))
  expect stencils.map(found => found.pattern)
    == [:two, :two_apart, :three, :three, :four_like_ends, :three, :two]
  expect stencils.map(found => found.offset) == [-1, -1, -1, -2, -2, -1, 0]
}

expect Stencil.of([0.0, 0.0, 0.0]) is none
expect Stencil.of([0.5, 0.0, 0.0, 0.0, 0.0, 0.5, 0.0]) is none

test "a leap stops short of a blow-up" {
  expect stencil_of([2.0]).swells.safe_steps(1.0) == 3
  expect stencil_of([1e308, 1e308, -1e308]).swells.safe_steps(each(0.0, 1.0)) == 0
  expect stencil_of([1.0]).swells.safe_steps(each(10.0, F64.nan())) == 0
  expect stencil_of(Classic.lax_wendroff.weights(0.8)).swells.safe_steps(1.3) == swell.horizon / 2
}

test "jagged values don't blow up within a leap" (pattern: Pattern, seed: u32) {
  var rng = random.new(seed)
  weights = any_weights(edit rng, pattern).map(weight => 1.05 * weight)
  peak = 1.0 + 9.0 * rng.float()
  var values = List.filled_by(16, _ => if rng.below(4) == 0 { -peak } else { peak })
  for _ in 0..stencil_of(weights).swells.safe_steps(peak) {
    values = plain_step(values, weights)
    expect values.all(value => value.abs() <= 10.0)
  }
}

test "nor do the values that swell the most" (pattern: Pattern, steps: FewSteps, seed: u32) {
  var rng = random.new(seed)
  weights = any_weights(edit rng, pattern)
  var spike = List.filled_by(6 * steps + 1, cell => F64(Int(cell == 0)))
  for _ in 0..steps { spike = plain_step(spike, weights) }

  // Values with the spike's signs would reach this, so they may not take all of the steps.
  swell = math.sum_of(spike, part => part.abs())
  expect stencil_of(weights).swells.safe_steps(10.0 / swell) < steps
}
