import random
import ./ring { Weights, plain_step }
import ./stencil { any_weights, stencil_of }

type FewSteps = Int where 0 <= it <= 80

// Unlike ==, this tells 0 from -0.
pub fn same_bits(values: [F64], expected: [F64]) -> Bool {
  values.map(value => value.bits()) == expected.map(value => value.bits())
}

fn check_steps(start: [F64], weights: Weights, own_size: Size, steps: Size) {
  stencil = stencil_of(weights)
  var expected = copy start, own = copy start[..own_size]
  for _ in 0..steps { expected = plain_step(expected, weights) }
  expected.rotate_left((-stencil.offset * steps).floor_mod(start.size))
  advance(stencil, edit own, start[own_size..], steps)
  expect same_bits(own, expected[..own_size])
}

test "strands give the textbook's numbers" (
  extra: u8,
  steps: FewSteps,
  seed: u32,
  pattern: Pattern,
) {
  var rng = random.new(seed)
  scale = [1.0, 1e-100, 1e-160, 1e-199][rng.below(4)]
  start = List.filled_by(fewest_cells + extra % 80, _ => scale * (rng.float() - 0.5))
  own_size = if rng.below(2) == 0 { start.size } else { rng.below(start.size) }
  check_steps(start, any_weights(edit rng, pattern), own_size, steps)
}

test "a value that fades away becomes zero at the right step" {
  start = List.filled_by(fewest_cells, cell => 1.0 + F64(cell))
  check_steps(start, [1e-10, 1e-10, 0.0], start.size, each(19..24))
}

test "what's left of a cancellation is settled" {
  start = List.filled_by(fewest_cells, cell => 1e-190 * (1.0 + 1e-14 * F64(cell % 3)))
  check_steps(start, [1.0, -1.0, 0.0], start.size, each(1, 4, 8))
}

test "negative weights leave no negative zero" {
  start = List.filled_by(fewest_cells, cell => if cell % 2 == 0 { 1.0 } else { -1.0 })
  check_steps(start, [-0.5, -0.5, 0.0], start.size, each(1..9))
}
