// The proof that cutting a ring into strands, and joining them again, keeps each cell in its place.
part of strands

spec fn is_row(row: Row, ring: [F64], length: Int, at: Int) -> Bool {
  every lane in 0..lanes { identical(row[lane], around(ring, lane * length + at)) }
}

proof fn cut_rows_hold(rows: [Row], ring: [F64]) {
  spec length = rows.size - margin

  require is_ordinary(ring), every at in 0..length { is_row(rows[at], ring, length, at) }

  claim holds(rows, ring)
}

spec fn is_joined(own: [F64], ring: [F64], cell: Int) -> Bool {
  if 0 <= cell < own.size { identical(own[cell], around(ring, cell) + 0.0) } else { true }
}

// The rows above `top` are joined, and so is the next block of each strand before `strands`.
spec fn are_joined(own: [F64], ring: [F64], length: Int, top: Int, strands: Int) -> Bool {
  every lane in 0..lanes {
    every at in 0..min(if lane < strands { top + lanes } else { top }, length) {
      is_joined(own, ring, lane * length + at)
    }
  }
}

spec fn is_put_back(before: [F64], own: [F64], rows: [Row], lane: Int, top: Int) -> Bool {
  require 0 <= lane < lanes, top >= 0

  length = rows.size - margin
  own.size == before.size and every cell, value in own {
    at = cell - lane * length
    identical(
      value,
      if top <= at < min(top + lanes, length) { rows[at][lane] + 0.0 } else { before[cell] },
    )
  }
}

proof fn one_more_strand(before: [F64], own: [F64], rows: [Row], ring: [F64], lane: Int, top: Int) {
  spec length = rows.size - margin

  require holds(rows, ring), 0 <= lane < lanes, top >= 0
  require are_joined(before, ring, length, top, lane), is_put_back(before, own, rows, lane, top)

  claim are_joined(own, ring, length, top, lane + 1)

  prove every at in top..min(top + lanes, length) {
    identical(rows[at][lane] + 0.0, around(ring, lane * length + at) + 0.0)
  }
}

proof fn all_joined(own: [F64], ring: [F64], length: Int) {
  require own.size <= length * lanes, are_joined(own, ring, length, length, 0)
  claim every cell in 0..own.size { is_joined(own, ring, cell) }
}

// The textbook's values are never -0, so adding zero leaves them as they are.
proof fn joined_cells(own: [F64], start: [F64], taps: [F64], steps: Int) {
  spec end = after_slides(start, taps, steps)

  require can_leap(start, taps, steps), is_ordinary(start), steps >= 0, own.size <= start.size
  require every cell in 0..own.size { is_joined(own, end, cell) }

  claim identical(own, end[..own.size])

  prove every cell in 0..own.size { identical(own[cell], end[cell]) } by {
    prove identical(end[cell] + 0.0, end[cell])
  }
}
