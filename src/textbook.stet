// What a step means, in the slow and obvious way. The claims use this, and it's never compiled.

pub spec fn wrapped(cell: Int, cells: Int) -> Int {
  require cells > 0

  cell.floor_mod(cells)
}

pub proof fn wrapping_early(cell: Int, offset: Int, cells: Int) {
  require cells > 0
  claim wrapped(wrapped(cell, cells) + offset, cells) == wrapped(cell + offset, cells)
}

// Adds up the first `taps` weights, each times one of the cell's neighbors round the ring.
pub spec fn ring_sum(values: [F64], weights: [F64], cell: Int, taps: Int) -> F64 {
  require 0 <= taps <= weights.size, 0 <= cell < values.size
  decreases taps

  if taps == 0 { return 0.0 }
  neighbor = wrapped(cell + taps - 1 - weights.size / 2, values.size)
  ring_sum(values, weights, cell, taps - 1) + weights[taps - 1] * values[neighbor]
}

pub spec fn settled(sum: F64) -> F64 {
  if sum.abs() < 1e-200 { 0.0 } else { sum }
}

// Returns the ring after one step.
pub spec fn stepped(values: [F64], weights: [F64]) -> [F64] {
  claim result.size == values.size

  range_list(0, values.size).map(cell => settled(ring_sum(values, weights, cell, weights.size)))
}

pub spec fn after_steps(start: [F64], weights: [F64], steps: Int) -> [F64] {
  claim result.size == start.size
  decreases steps

  if steps <= 0 { start } else { stepped(after_steps(start, weights, steps - 1), weights) }
}

// A NaN isn't bounded.
pub spec fn is_bounded(values: [F64]) -> Bool {
  every value in values { value.abs() <= 10.0 }
}

// No value has blown up, and none is -0 or so tiny that a step would make it zero.
pub spec fn is_ordinary(values: [F64]) -> Bool {
  every value in values { value.abs() <= 10.0 and identical(settled(value), value) }
}

// `end` is the ring after `steps` steps from `start`, and none of them blew up.
pub spec fn is_calm_run(start: [F64], weights: [F64], steps: Int, end: [F64]) -> Bool {
  identical(end, after_steps(start, weights, steps))
    and every step in 1..steps + 1 { is_bounded(after_steps(start, weights, step)) }
}

pub proof fn steps_add_up(start: [F64], weights: [F64], first: Int, more: Int) {
  require first >= 0, more >= 0
  claim identical(
    after_steps(after_steps(start, weights, first), weights, more),
    after_steps(start, weights, first + more),
  )
  decreases more

  if more > 0 { steps_add_up(start, weights, first, more - 1) }
}

pub proof fn runs_join(
  start: [F64],
  weights: [F64],
  first: Int,
  middle: [F64],
  more: Int,
  end: [F64],
) {
  require first >= 0, is_calm_run(start, weights, first, middle)
  require more >= 0, is_calm_run(middle, weights, more, end)
  claim is_calm_run(start, weights, first + more, end)

  steps_add_up(start, weights, first, more)
  prove every step in first + 1..first + more + 1 {
    is_bounded(after_steps(start, weights, step))
  } by {
    steps_add_up(start, weights, first, step - first)
  }
}
