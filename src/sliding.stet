// What a leap's steps mean. The claims use this, and it's never compiled.
//
// A *slide* is a step by a scheme's taps, which are its weights without the zeros at their ends. It
// gives each cell the sum that starts at that cell, so a cell only looks to its right.
import ./textbook { after_steps, is_bounded, is_ordinary, ring_sum, settled, stepped, wrapped }

// Returns a cell's value, counting on round the ring in either direction.
pub spec fn around(values: [F64], cell: Int) -> F64 {
  opaque

  if values.size == 0 { 0.0 } else { values[wrapped(cell, values.size)] }
}

pub proof fn around_the_ring(values: [F64], cell: Int) {
  claim if 0 <= cell < values.size { identical(around(values, cell), values[cell]) }
  claim identical(around(values, cell + values.size), around(values, cell))
  claim if is_bounded(values) { around(values, cell).abs() <= 10.0 }
}

// `cells` are the ring's, from `first` on.
pub spec fn is_run(cells: [F64], ring: [F64], first: Int) -> Bool {
  every at, value in cells { identical(value, around(ring, first + at)) }
}

pub proof fn run_from(ring: [F64], first: Int, count: Int) {
  require ring.size > 0, count >= 0, wrapped(first, ring.size) + count <= ring.size

  spec home = wrapped(first, ring.size)
  claim is_run(ring[home..home + count], ring, first)
}

// Adds up the first `count` taps, times the values that start at `cell`.
pub spec fn partial_sum(values: [F64], taps: [F64], cell: Int, count: Int) -> F64 {
  require 0 <= count <= taps.size
  decreases count

  if count == 0 { return 0.0 }
  partial_sum(values, taps, cell, count - 1) + taps[count - 1] * around(values, cell + count - 1)
}

pub spec fn slid(values: [F64], taps: [F64]) -> [F64] {
  opaque

  claim result.size == values.size

  range_list(0, values.size).map(cell => settled(partial_sum(values, taps, cell, taps.size)))
}

pub spec fn after_slides(start: [F64], taps: [F64], steps: Int) -> [F64] {
  claim result.size == start.size
  decreases steps

  if steps <= 0 { start } else { slid(after_slides(start, taps, steps - 1), taps) }
}

pub spec fn stays_bounded(start: [F64], taps: [F64], steps: Int) -> Bool {
  every step in 0..steps + 1 { is_bounded(after_slides(start, taps, step)) }
}

// The `count` cells of `a` from `a_first` are those of `b` from `b_first`.
pub spec fn agree(a: [F64], a_first: Int, b: [F64], b_first: Int, count: Int) -> Bool {
  every cell in a_first..a_first + count {
    identical(around(a, cell), around(b, cell - a_first + b_first))
  }
}

proof fn sums_agree(a: [F64], a_cell: Int, b: [F64], b_cell: Int, taps: [F64], count: Int) {
  require 0 <= count <= taps.size, agree(a, a_cell, b, b_cell, count)
  claim identical(partial_sum(a, taps, a_cell, count), partial_sum(b, taps, b_cell, count))
  decreases count

  if count > 0 { sums_agree(a, a_cell, b, b_cell, taps, count - 1) }
}

pub proof fn wrapping_first(values: [F64], cell: Int, offset: Int) {
  require values.size > 0
  claim identical(
    around(values, wrapped(cell, values.size) + offset),
    around(values, cell + offset),
  )

  textbook.wrapping_early(cell, offset, values.size)
}

pub proof fn one_slide(values: [F64], taps: [F64], cell: Int) {
  require values.size > 0
  claim identical(
    around(slid(values, taps), cell),
    settled(partial_sum(values, taps, cell, taps.size)),
  )
  claim identical(
    partial_sum(values, taps, cell, taps.size),
    partial_sum(values, taps, wrapped(cell, values.size), taps.size),
  )

  spec home = wrapped(cell, values.size)
  prove agree(values, cell, values, home, taps.size) by {
    prove every other in cell..cell + taps.size {
      identical(around(values, other), around(values, other - cell + home))
    } by {
      wrapping_first(values, cell, other - cell)
    }
  }

  sums_agree(values, cell, values, home, taps, taps.size)
}

// A cell's value after some slides depends on no cell that's beyond their sight.
pub proof fn slides_agree(
  a: [F64],
  a_first: Int,
  b: [F64],
  b_first: Int,
  count: Int,
  taps: [F64],
  steps: Int,
) {
  require a.size > 0, b.size > 0, taps.size > 0, steps >= 0
  require agree(a, a_first, b, b_first, count + steps * (taps.size - 1))
  claim agree(after_slides(a, taps, steps), a_first, after_slides(b, taps, steps), b_first, count)
  decreases steps

  if steps > 0 {
    slides_agree(a, a_first, b, b_first, count + taps.size - 1, taps, steps - 1)
    spec a_before = after_slides(a, taps, steps - 1)
    spec b_before = after_slides(b, taps, steps - 1)
    prove every cell in a_first..a_first + count {
      identical(
        around(slid(a_before, taps), cell),
        around(slid(b_before, taps), cell - a_first + b_first),
      )
    } by {
      sums_agree(a_before, cell, b_before, cell - a_first + b_first, taps, taps.size)
      one_slide(a_before, taps, cell)
      one_slide(b_before, taps, cell - a_first + b_first)
    }
  }
}

pub proof fn slides_add_up(start: [F64], taps: [F64], first: Int, more: Int) {
  require first >= 0, more >= 0
  claim identical(
    after_slides(after_slides(start, taps, first), taps, more),
    after_slides(start, taps, first + more),
  )
  decreases more

  if more > 0 { slides_add_up(start, taps, first, more - 1) }
}

pub proof fn slides_settle(start: [F64], taps: [F64], steps: Int) {
  require is_ordinary(start), steps >= 0, stays_bounded(start, taps, steps)
  claim is_ordinary(after_slides(start, taps, steps))
}

// The taps are the weights from `offset` cells to the right of the middle, and the others are zero.
pub spec fn is_trimmed(taps: [F64], offset: Int, weights: [F64]) -> Bool {
  first = weights.size / 2 + offset
  0 <= first and first + taps.size <= weights.size and every at, weight in weights {
    if first <= at < first + taps.size {
      identical(weight, taps[at - first])
    } else {
      weight == 0.0
    }
  }
}

// `turned` is `values`, turned to the left by `turn` cells.
pub spec fn is_turned(turned: [F64], values: [F64], turn: Int) -> Bool {
  turned.size == values.size
    and every cell, value in turned { identical(value, around(values, cell + turn)) }
}

// Slides give the textbook's numbers, but leave the ring turned.
pub proof fn slides_are_steps(start: [F64], taps: [F64], offset: Int, weights: [F64], steps: Int) {
  require start.size > 0, steps >= 0, is_trimmed(taps, offset, weights)
  require stays_bounded(start, taps, steps)
  claim is_turned(
    after_steps(start, weights, steps),
    after_slides(start, taps, steps),
    offset * steps,
  )
  claim is_bounded(after_steps(start, weights, steps))
  decreases steps

  if steps > 0 {
    slides_are_steps(start, taps, offset, weights, steps - 1)
    slide_is_step(
      after_steps(start, weights, steps - 1),
      after_slides(start, taps, steps - 1),
      offset * (steps - 1),
      taps,
      offset,
      weights,
    )
  }
}

proof fn slide_is_step(
  turned: [F64],
  values: [F64],
  turn: Int,
  taps: [F64],
  offset: Int,
  weights: [F64],
) {
  require values.size > 0, is_bounded(values), is_turned(turned, values, turn)
  require is_trimmed(taps, offset, weights)
  claim is_turned(stepped(turned, weights), slid(values, taps), turn + offset)

  prove every cell in 0..values.size {
    identical(stepped(turned, weights)[cell], around(slid(values, taps), cell + turn + offset))
  } by {
    zeros_add_nothing(turned, values, turn, taps, offset, weights, cell, weights.size)
    one_slide(values, taps, cell + turn + offset)
  }
}

proof fn zeros_add_nothing(
  turned: [F64],
  values: [F64],
  turn: Int,
  taps: [F64],
  offset: Int,
  weights: [F64],
  cell: Int,
  count: Int,
) {
  require is_bounded(values), is_turned(turned, values, turn), is_trimmed(taps, offset, weights)
  require 0 <= cell < values.size, 0 <= count <= weights.size

  spec used = min(max(count - weights.size / 2 - offset, 0), taps.size)
  claim identical(
    ring_sum(turned, weights, cell, count),
    partial_sum(values, taps, cell + turn + offset, used),
  )
  claim not identical(ring_sum(turned, weights, cell, count), -0.0)

  decreases count

  if count > 0 {
    zeros_add_nothing(turned, values, turn, taps, offset, weights, cell, count - 1)
    spec neighbor = cell + count - 1 - weights.size / 2
    wrapping_first(values, neighbor, turn)
    adding_a_product(
      ring_sum(turned, weights, cell, count - 1),
      weights[count - 1],
      around(values, neighbor + turn),
    )
  }
}

proof fn adding_a_product(sum: F64, weight: F64, value: F64) {
  require not identical(sum, -0.0), value.abs() <= 10.0
  claim not identical(sum + weight * value, -0.0)
  claim if weight == 0.0 { identical(sum + weight * value, sum) }
}

pub proof fn rest_stays_bounded(start: [F64], taps: [F64], steps: Int, done: Int, more: Int) {
  require stays_bounded(start, taps, steps), done >= 0, more >= 0, done + more <= steps
  claim stays_bounded(after_slides(start, taps, done), taps, more)

  prove every step in 0..more + 1 {
    is_bounded(after_slides(after_slides(start, taps, done), taps, step))
  } by {
    slides_add_up(start, taps, done, step)
  }
}

pub proof fn both_stay_bounded(start: [F64], taps: [F64], done: Int, more: Int) {
  require done >= 0, more >= 0, stays_bounded(start, taps, done)
  require stays_bounded(after_slides(start, taps, done), taps, more)
  claim stays_bounded(start, taps, done + more)

  prove every step in done..done + more + 1 { is_bounded(after_slides(start, taps, step)) } by {
    slides_add_up(start, taps, done, step - done)
  }
}
