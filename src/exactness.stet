// The proof that upwind, moving one cell per step either way, gives exactly the shifted shape.
import ./experiment { Run, Setup }
import ./schemes { Classic }
import ./shapes
import ./textbook { after_steps, is_bounded, is_ordinary, ring_sum, stepped, wrapped }

spec fn is_rotation(moved: [F64], start: [F64], distance: Int) -> Bool {
  moved.size == start.size and every cell in 0..start.size {
    identical(moved[cell], start[wrapped(cell - distance, start.size)])
  }
}

pub spec fn direction_of(time_step: F64) -> Int {
  if time_step < 0.0 { -1 } else { 1 }
}

// The weights copy the neighbor that a wave comes from, when it goes right (1) or left (-1).
pub spec fn takes_from_behind(weights: [F64], direction: Int) -> Bool {
  weights.size == 3
    and weights[1] == 0.0
    and ((direction == 1 and weights[0] == 1.0 and weights[2] == 0.0)
      or (direction == -1 and weights[0] == 0.0 and weights[2] == 1.0))
}

pub spec fn is_upwind_at_one(setup: Setup, weights: [F64]) -> Bool {
  setup.time_step.abs() == 1.0 and identical(weights, Classic.upwind.weights(setup.time_step))
}

pub proof fn upwind_is_exact(setup: Setup, weights: [F64], run: Run) {
  require is_upwind_at_one(setup, weights)
  require if setup.is_provable(weights) {
    run.is_fair(setup.shape.start(setup.cells), weights, setup.steps)
  }

  claim takes_from_behind(weights, direction_of(setup.time_step)) and not run.blew_up
  claim if setup.exact(setup.steps) returns exact { run.values == exact }

  upwind_takes_from_behind(setup.time_step)
  spec direction = direction_of(setup.time_step)
  spec start = setup.shape.start(setup.cells)
  steps_rotate(start, weights, direction, run.steps_taken)
  distance_is_whole(setup.time_step, setup.steps)
  prove if setup.exact(setup.steps) returns exact {
    is_rotation(exact, start, direction * setup.steps)
  }
}

proof fn upwind_takes_from_behind(time_step: F64) {
  require time_step.abs() == 1.0
  claim takes_from_behind(Classic.upwind.weights(time_step), direction_of(time_step))
}

proof fn steps_rotate(start: [F64], weights: [F64], direction: Int, steps: Int) {
  require is_ordinary(start), takes_from_behind(weights, direction), steps >= 0, start.size > 0
  claim is_rotation(after_steps(start, weights, steps), start, direction * steps)
  claim is_ordinary(after_steps(start, weights, steps))
  decreases steps

  if steps > 0 {
    steps_rotate(start, weights, direction, steps - 1)
    one_step_rotates(after_steps(start, weights, steps - 1), weights, direction)
  }
}

proof fn one_step_rotates(values: [F64], weights: [F64], direction: Int) {
  require is_ordinary(values), takes_from_behind(weights, direction)
  claim is_rotation(stepped(values, weights), values, direction)

  prove every cell in 0..values.size {
    ring_sum(values, weights, cell, 3) == values[wrapped(cell - direction, values.size)]
  } by {
    one_cell_moves(values, weights, direction, cell)
  }
}

proof fn one_cell_moves(values: [F64], weights: [F64], direction: Int, cell: Int) {
  require is_ordinary(values), takes_from_behind(weights, direction), 0 <= cell < values.size
  claim ring_sum(values, weights, cell, 3) == values[wrapped(cell - direction, values.size)]

  spec left = values[wrapped(cell - 1, values.size)]
  spec own = values[wrapped(cell, values.size)]
  spec right = values[wrapped(cell + 1, values.size)]
  sum_is_exact(weights, direction, left, own, right)
}

proof fn sum_is_exact(weights: [F64], direction: Int, left: F64, own: F64, right: F64) {
  require takes_from_behind(weights, direction)
  require left.abs() <= 10.0, own.abs() <= 10.0, right.abs() <= 10.0
  claim 0.0 + weights[0] * left + weights[1] * own + weights[2] * right
    == if direction == 1 { left } else { right }

  prove weights[1] * own == 0.0

  if direction == 1 {
    prove identical(weights[0], 1.0) and weights[2] * right == 0.0
  } else {
    prove identical(weights[2], 1.0) and weights[0] * left == 0.0
  }
}

proof fn distance_is_whole(time_step: F64, steps: Size) {
  require time_step.abs() == 1.0, time_step.abs() * F64(steps) <= shapes.max_distance

  spec cells = direction_of(time_step) * steps

  claim (time_step * F64(steps)).to_int() == cells and F64(cells) == time_step * F64(steps)

  steps_are_whole(steps)
  if time_step < 0.0 {
    prove identical(time_step, -1.0)
    prove time_step * F64(steps) == -F64(steps)
  }
}

proof fn steps_are_whole(steps: Size) {
  require 1.0 * F64(steps) <= shapes.max_distance
  claim (1.0 * F64(steps)).to_int() == steps and F64(steps) == 1.0 * F64(steps)
}
