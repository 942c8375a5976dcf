import random
import ./pieces { terraces }
import ./ring { Ring, Weights }
import ./stencil { Pattern, any_weights, stencil_of }
import ./strands { same_bits }

// Compares leaps with the single step, which is proved to be the textbook's. Returns the steps
// taken.
fn check_leaps(start: [F64], weights: Weights, steps: Size) -> Size {
  var values = copy start, expected = Ring.new(start, weights)
  taken = advance(stencil_of(weights), edit values, steps)
  expect taken <= steps
  for _ in 0..taken { expect expected.step() }
  expect same_bits(values, expected.values())
  taken
}

test "leaps over level stretches match single steps" (pattern: Pattern, steps: u8, seed: u32) {
  var rng = random.new(seed)
  cells = 500 + rng.below(500)
  _ = check_leaps(terraces(edit rng, cells, 600), any_weights(edit rng, pattern), steps % 50)
}

test "a stable scheme leaps all the way, over several leaps" {
  start = List.filled_by(2003, cell => if 900 <= cell < 1900 { 0.7 } else { 0.0 })
  expect check_leaps(start, [-0.0336, 0.8064, 0.3024, -0.0896, 0.0144], 200) == 200
}

test "a ring too large for one piece matches single steps" {
  var rng = random.new(1)
  expect check_leaps(List.filled_by(5_005, _ => rng.float()), [0.72, 0.36, -0.08], 9) == 9
}

test "leaps stop before a level stretch blows up" {
  // 1.1 to the power of 25 is the first above 10.
  expect check_leaps(List.filled(300, each(1.0, -1.0)), [1.1], 100) == 24
}
