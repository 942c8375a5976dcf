// The proof that a sweep takes its slides.
//
// `fed_sum` says just what the code works out, in the code's order, so the loops' proofs need no
// facts about floats. The lemmas then show that it equals a slide's sum, a lane at a time.
part of strands

// Returns the row at `at`, where each strand goes on with the start of the next.
spec fn row_at(rows: [Row], overlap: Int, at: Int) -> Row {
  opaque

  length = rows.size - margin
  if not (0 <= at < rows.size and length >= 2 * margin and 0 <= overlap < lanes) {
    return [0.0; lanes]
  }

  if at < length { return rows[at] }
  row = rows[at - length]
  [row[1], row[2], row[3], row[4], row[5], row[6], row[7], rows[at - length + overlap][0]]
}

// Returns a sum that has got as far as `tap`, given the one that had got to the tap before it.
spec fn next_sum(pattern: Pattern, taps: [Row], tap: Int, sum: Row, row: Row) -> Row {
  require 0 <= tap < taps.size

  if tap == 0 { return times(taps[0], row) }
  if pattern is :two_apart and tap == 1 { return sum }
  plus(sum, times(taps[if pattern is :four_like_ends and tap == 3 { 0 } else { tap }], row))
}

// What a sweep works from.
spec data Input { pattern: Pattern, taps: List<Row>, rows: List<Row>, overlap: Int }

spec data Progress { input: Input, fed: Int }

// Returns what `sums[step][tap]` holds once `fed` rows have been fed.
spec fn fed_sum(input: Input, fed: Int, step: Int, tap: Int) -> Row {
  opaque

  decreases (fed, step)

  if fed <= 0 or not (0 <= tap < input.taps.size) { return [0.0; lanes] }
  row = if step <= 0 {
    row_at(input.rows, input.overlap, fed - 1)
  } else {
    fed_sum(input, fed, step - 1, input.taps.size - 1)
  }

  next_sum(input.pattern, input.taps, tap, fed_sum(input, fed - 1, step, tap - 1), row)
}

spec fn has_sums(sums: [Row], input: Input, fed: Int, step: Int) -> Bool {
  every tap, sum in sums { identical(sum, fed_sum(input, fed, step, tap)) }
}

// `after` is one step's sums once `row` has been fed to them.
spec fn is_fed(pattern: Pattern, taps: [Row], before: [Row], row: Row, after: [Row]) -> Bool {
  before.size == taps.size and after.size == taps.size and every tap, sum in after {
    identical(sum, next_sum(pattern, taps, tap, before[max(tap - 1, 0)], row))
  }
}

// Returns the row that has come out of the first `steps` steps, once `fed` rows have been fed.
spec fn row_after(input: Input, fed: Int, steps: Int) -> Row {
  if steps <= 0 {
    row_at(input.rows, input.overlap, fed - 1)
  } else {
    fed_sum(input, fed, steps - 1, input.taps.size - 1)
  }
}

// `row` is what a sweep of `depth` steps stores at `at`.
spec fn is_swept_row(row: Row, input: Input, chore: Chore, depth: Int, at: Int) -> Bool {
  sums = row_after(input, at + (input.taps.size - 1) * depth + 1, depth)
  every lane in 0..lanes {
    identical(row[lane], if chore is :settle { settled(sums[lane]) } else { sums[lane] })
  }
}

spec fn is_swept(rows: [Row], input: Input, chore: Chore, depth: Int) -> Bool {
  rows.size == input.rows.size
    and every at in 0..rows.size - margin { is_swept_row(rows[at], input, chore, depth, at) }
}

// Every lane has the scheme's taps.
spec fn are_spread(rows: [Row], taps: [F64]) -> Bool {
  rows.size == taps.size and every tap, row in rows {
    every lane in 0..lanes { identical(row[lane], taps[tap]) }
  }
}

spec fn suits(input: Input, ring: [F64], taps: [F64]) -> Bool {
  has_room(input.rows, input.overlap, ring)
    and input.pattern.fits(taps)
    and is_modest(taps)
    and are_spread(input.taps, taps)
}

proof fn strands_go_on(input: Input, ring: [F64], taps: [F64], at: Int, lane: Int) {
  require suits(input, ring, taps),
    holds(input.rows, ring),
    0 <= at < input.rows.size,
    0 <= lane < lanes

  spec length = input.rows.size - margin
  claim row_at(input.rows, input.overlap, at)[lane] == around(ring, lane * length + at)

  // The last strand goes on round the ring, into the first.
  if at >= length and lane == lanes - 1 { held(input.rows, ring, at - length + input.overlap, 0) }
}

proof fn held(rows: [Row], ring: [F64], at: Int, lane: Int) {
  require holds(rows, ring), 0 <= at < rows.size - margin, 0 <= lane < lanes
  claim rows[at][lane] == around(ring, lane * (rows.size - margin) + at)
}

// The code's sums can only differ from a slide's in the sign of a zero.
proof fn adding_equals(a: F64, b: F64, tap: F64, same_tap: F64, x: F64, y: F64) {
  require a == b, b.abs() <= 1000.0, tap == same_tap, tap.abs() <= 2.0, x == y, y.abs() <= 10.0
  claim a + same_tap * x == b + tap * y and tap * x == 0.0 + tap * y
  claim if tap == 0.0 { a == b + tap * y }
}

proof fn next_sum_is_right(
  input: Input,
  ring: [F64],
  taps: [F64],
  values: [F64],
  cell: Int,
  tap: Int,
  sum: Row,
  row: Row,
  lane: Int,
) {
  require suits(input, ring, taps), is_bounded(values), 0 <= tap < taps.size, 0 <= lane < lanes
  require row[lane] == around(values, cell + tap)
  require tap == 0 or sum[lane] == partial_sum(values, taps, cell, tap)
  claim next_sum(input.pattern, input.taps, tap, sum, row)[lane]
    == partial_sum(values, taps, cell, tap + 1)

  spec before = partial_sum(values, taps, cell, tap)
  spec value = around(values, cell + tap)
  swell.sum_is_small(values, taps, cell, tap)
  if tap == 0 {
    adding_equals(before, before, taps[0], taps[0], row[lane], value)
  } else if input.pattern is :four_like_ends and tap == 3 {
    adding_equals(sum[lane], before, taps[3], taps[0], row[lane], value)
  } else {
    adding_equals(sum[lane], before, taps[tap], taps[tap], row[lane], value)
  }
}

proof fn fed_sum_is_right(
  input: Input,
  ring: [F64],
  taps: [F64],
  fed: Int,
  step: Int,
  tap: Int,
  lane: Int,
) {
  require suits(input, ring, taps), holds(input.rows, ring)
  require step >= 0, stays_bounded(ring, taps, step), need_no_settling(ring, taps, step)
  require 0 <= tap < taps.size,
    0 <= lane < lanes,
    step * (taps.size - 1) + tap < fed <= input.rows.size

  spec cell = lane * (input.rows.size - margin) + fed - 1 - step * (taps.size - 1) - tap
  claim fed_sum(input, fed, step, tap)[lane]
    == partial_sum(after_slides(ring, taps, step), taps, cell, tap + 1)

  decreases (step, tap)

  spec values = after_slides(ring, taps, step)
  spec row = row_after(input, fed, step)
  prove step * (taps.size - 1) >= 0
  prove row[lane] == around(values, cell + tap) by {
    if step == 0 {
      strands_go_on(input, ring, taps, fed - 1, lane)
    } else {
      fed_sum_is_right(input, ring, taps, fed, step - 1, taps.size - 1, lane)
      fade.unsettled_slide(after_slides(ring, taps, step - 1), taps, cell + tap)
    }
  }

  if tap > 0 {
    fed_sum_is_right(input, ring, taps, fed - 1, step, tap - 1, lane)
  }

  next_sum_is_right(
    input,
    ring,
    taps,
    values,
    cell,
    tap,
    fed_sum(input, fed - 1, step, tap - 1),
    row,
    lane,
  )
}

// A sweep takes `depth` slides, if it settles each sum that needs it.
proof fn sweep_slides(
  rows: [Row],
  input: Input,
  chore: Chore,
  depth: Int,
  ring: [F64],
  taps: [F64],
) {
  require suits(input, ring, taps), holds(input.rows, ring), is_swept(rows, input, chore, depth)
  require depth > 0, (taps.size - 1) * depth <= margin, stays_bounded(ring, taps, depth)
  require if chore is :settle { depth == 1 } else { need_no_settling(ring, taps, depth) }
  claim holds(rows, after_slides(ring, taps, depth))

  spec length = rows.size - margin
  prove every at in 0..length {
    every lane in 0..lanes {
      rows[at][lane] == around(after_slides(ring, taps, depth), lane * length + at)
    }
  } by {
    swept_row_is_right(rows[at], input, chore, depth, ring, taps, at, lane)
  }
}

proof fn swept_row_is_right(
  row: Row,
  input: Input,
  chore: Chore,
  depth: Int,
  ring: [F64],
  taps: [F64],
  at: Int,
  lane: Int,
) {
  spec length = input.rows.size - margin

  require suits(input, ring, taps),
    holds(input.rows, ring),
    is_swept_row(row, input, chore, depth, at)
  require depth > 0, (taps.size - 1) * depth <= margin, stays_bounded(ring, taps, depth)
  require if chore is :settle { depth == 1 } else { need_no_settling(ring, taps, depth) }
  require 0 <= at < length, 0 <= lane < lanes

  claim row[lane] == around(after_slides(ring, taps, depth), lane * length + at)

  spec values = after_slides(ring, taps, depth - 1)
  spec fed = at + (taps.size - 1) * depth + 1
  fed_sum_is_right(input, ring, taps, fed, depth - 1, taps.size - 1, lane)
  if chore is :settle {
    sliding.one_slide(values, taps, lane * length + at)
  } else {
    fade.unsettled_slide(values, taps, lane * length + at)
  }
}

// No value in the rows is nearer to zero than `floor`.
spec fn is_floor(floor: F64, rows: [Row]) -> Bool {
  floor >= 0.0 and every row in rows {
    every lane in 0..lanes { not (row[lane].abs() < floor) }
  }
}

// The same, with a floor for each lane.
spec fn are_floors(floors: Row, rows: [Row]) -> Bool {
  (every lane in 0..lanes { floors[lane] >= 0.0 }) and every row in rows {
    every lane in 0..lanes { not (row[lane].abs() < floors[lane]) }
  }
}
