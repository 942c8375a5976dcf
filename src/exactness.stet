// The proof that upwind, moving one cell per step, gives exactly the shifted shape.
import ./experiment { Run, Setup }
import ./schemes { Classic }
import ./shapes
import ./textbook { after_steps, is_bounded, is_ordinary, ring_sum, stepped, wrapped }

spec fn is_rotation(moved: [F64], start: [F64], distance: Int) -> Bool {
  moved.size == start.size and every cell in 0..start.size {
    identical(moved[cell], start[wrapped(cell - distance, start.size)])
  }
}

pub spec fn takes_from_left(weights: [F64]) -> Bool {
  weights.size == 3 and weights[0] == 1.0 and weights[1] == 0.0 and weights[2] == 0.0
}

pub spec fn is_upwind_at_one(setup: Setup, weights: [F64]) -> Bool {
  setup.time_step == 1.0 and identical(weights, Classic.upwind.weights(setup.time_step))
}

pub proof fn upwind_is_exact(setup: Setup, weights: [F64], run: Run) {
  require is_upwind_at_one(setup, weights)
  require if setup.is_provable(weights) {
    run.is_fair(setup.shape.start(setup.cells), weights, setup.steps)
  }

  claim takes_from_left(weights) and not run.blew_up
  claim if setup.exact(setup.steps) returns exact { run.values == exact }

  upwind_takes_from_left(setup.time_step)
  spec start = setup.shape.start(setup.cells)
  steps_rotate(start, weights, run.steps_taken)
  distance_is_whole(setup.steps)
  prove if setup.exact(setup.steps) returns exact { is_rotation(exact, start, setup.steps) }
}

proof fn upwind_takes_from_left(time_step: F64) {
  require time_step == 1.0
  claim identical(time_step, 1.0) and takes_from_left(Classic.upwind.weights(time_step))
}

proof fn steps_rotate(start: [F64], weights: [F64], steps: Int) {
  require is_ordinary(start), takes_from_left(weights), steps >= 0, start.size > 0
  claim is_rotation(after_steps(start, weights, steps), start, steps)
  claim is_ordinary(after_steps(start, weights, steps))
  decreases steps

  if steps > 0 {
    steps_rotate(start, weights, steps - 1)
    one_step_rotates(after_steps(start, weights, steps - 1), weights)
  }
}

proof fn one_step_rotates(values: [F64], weights: [F64]) {
  require is_ordinary(values), takes_from_left(weights)
  claim is_rotation(stepped(values, weights), values, 1)

  prove every cell in 0..values.size {
    ring_sum(values, weights, cell, 3) == values[wrapped(cell - 1, values.size)]
  } by {
    one_cell_moves(values, weights, cell)
  }
}

proof fn one_cell_moves(values: [F64], weights: [F64], cell: Int) {
  require is_ordinary(values), takes_from_left(weights), 0 <= cell < values.size
  claim ring_sum(values, weights, cell, 3) == values[wrapped(cell - 1, values.size)]

  spec left = values[wrapped(cell - 1, values.size)]
  spec own = values[wrapped(cell, values.size)]
  spec right = values[wrapped(cell + 1, values.size)]
  sum_is_exact(weights, left, own, right)
}

proof fn sum_is_exact(weights: [F64], left: F64, own: F64, right: F64) {
  require takes_from_left(weights), left.abs() <= 10.0, own.abs() <= 10.0, right.abs() <= 10.0
  claim 0.0 + weights[0] * left + weights[1] * own + weights[2] * right == left

  prove identical(weights[0], 1.0)
  prove weights[1] * own == 0.0 and weights[2] * right == 0.0
}

proof fn distance_is_whole(steps: Size) {
  require 1.0 * F64(steps) <= shapes.max_distance
  claim (1.0 * F64(steps)).to_int() == steps and F64(steps) == 1.0 * F64(steps)
}
