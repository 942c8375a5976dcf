// The vector code that takes many steps in a row, when none of them can blow up.
//
// The ring is cut into eight strands, which lie side by side, one in each lane. So a cell's
// neighbors are in the same lane of the next rows, and each row is loaded once for several steps.
import ./fade
import ./ring { negligible }
import ./stencil { Pattern, Stencil }

pub const lanes = 8
type Row = [F64; lanes]

// The rows past the strands' ends that a sweep may read.
const margin = 8

// The margin is filled from the first rows, so there have to be enough of those.
pub const fewest_cells = 2 * lanes * margin

// Room is made for this many rows at a time, so that pieces of any size reuse each other's memory.
const rows_reserved = 640

// While some value is nearly negligible, this many steps are taken before looking again.
const settling_steps = 64

// Takes the stencil's steps on the ring that `own` and then `beyond` make, and keeps `own`'s part.
pub fn advance(stencil: Stencil, edit own: [F64], beyond: [F64], steps: Size) {
  require own.size + beyond.size >= fewest_cells

  var rows = cut(own, beyond)
  overlap = (rows.size - margin) * lanes - own.size - beyond.size
  take_steps(stencil, edit rows, overlap, steps)
  join(rows, edit own)
}

inline fn transposed(block: [Row; lanes]) -> [Row; lanes] {
  var turned = [[0.0; lanes]; lanes]
  for row in 0..lanes {
    for lane in 0..lanes { turned[row][lane] = block[lane][row] }
  }

  turned
}

// If the cells don't divide evenly, the last strand goes on round the ring, and overlaps the first.
simd fn cut(own: [F64], beyond: [F64]) -> List<Row> {
  length = (own.size + beyond.size).ceil_div(lanes)
  var rows = List<Row>()
  rows.reserve((length + margin).round_up(rows_reserved))
  rows.grow_to(length + margin, [0.0; lanes])
  for top in 0..length by lanes {
    var block = [[0.0; lanes]; lanes]
    for lane in 0..lanes { block[lane] = cells_from(own, beyond, lane * length + top) }
    turned = transposed(block)
    for row in 0..lanes { rows[top + row] = turned[row] }
  }

  rows
}

inline fn cells_from(own: [F64], beyond: [F64], first: Size) -> Row {
  if first + lanes <= own.size { return row_of(own[first..first + lanes]) }
  past = first - own.size
  if 0 <= past <= beyond.size - lanes { return row_of(beyond[past..past + lanes]) }
  cells_across_seam(own, beyond, first)
}

inline fn row_of(cells: [F64]) -> Row {
  require cells.size == lanes

  var row = [0.0; lanes]
  for lane in 0..lanes { row[lane] = cells[lane] }
  row
}

fn cells_across_seam(own: [F64], beyond: [F64], first: Size) -> Row {
  var row = [0.0; lanes]
  var filled: Size = 0
  while filled < lanes {
    cell = (first + filled) % (own.size + beyond.size)
    rest = if cell < own.size { own[cell..] } else { beyond[cell - own.size..] }
    count = min(rest.size, lanes - filled)
    row[filled..filled + count].copy_from(rest[..count])
    filled += count
  }

  row
}

// Lays the strands end to end again, as far as `own` has room. Adding zero turns a -0, which an
// unsettled sum can be, into the textbook's 0.
simd fn join(rows: [Row], edit own: [F64]) {
  length = rows.size - margin
  for top in 0..length by lanes {
    var block = [[0.0; lanes]; lanes]
    for row in 0..lanes { block[row] = rows[top + row] }
    turned = transposed(block)
    for lane in 0..lanes {
      first = lane * length + top
      count = min(length - top, own.size - first)
      if count >= lanes {
        edit cells = own[first..first + lanes]
        for row in 0..lanes { cells[row] = turned[lane][row] + 0.0 }
      } else {
        for row in 0..count { own[first + row] = rows[top + row][lane] + 0.0 }
      }
    }
  }
}

simd fn take_steps(stencil: Stencil, edit rows: [Row], overlap: Size, steps: Size) {
  match stencil.pattern {
    :one => take_steps_as<1, 4>(:one, stencil, edit rows, overlap, steps)
    :two => take_steps_as<2, 4>(:two, stencil, edit rows, overlap, steps)
    :two_apart => take_steps_as<3, 4>(:two_apart, stencil, edit rows, overlap, steps)
    :three => take_steps_as<3, 2>(:three, stencil, edit rows, overlap, steps)
    :four => take_steps_as<4, 2>(:four, stencil, edit rows, overlap, steps)
    :four_like_ends => take_steps_as<4, 2>(:four_like_ends, stencil, edit rows, overlap, steps)
    :five => take_steps_as<5, 2>(:five, stencil, edit rows, overlap, steps)
  }
}

// What a sweep does with its sums, besides storing them.
type Chore =
  | rest
  | measure  // Find the one that's nearest to zero.
  | settle   // Make the negligible ones zero.

// Settling costs as much as the sums do, so it's left out while no value can be negligible.
inline fn take_steps_as<width, depth>(
  pattern: Pattern,
  stencil: Stencil,
  edit rows: [Row],
  overlap: Size,
  steps: Size,
) {
  var taps = [[0.0; lanes]; width]
  for tap in 0..width { taps[tap] = [stencil.taps[tap]; lanes] }

  // No value lies between zero and `floor`.
  var floor = least_size(rows[..rows.size - margin]), left: Size = steps
  while left > 0 {
    floor = fade.floor_after<depth>(floor, stencil.least_tap)
    if left < depth or floor < negligible {
      count = min(left, settling_steps)
      for _ in 0..count {
        _ = sweep<width, 1>(pattern, :settle, taps, edit rows, overlap)
      }

      left -= count
      if left > 0 { floor = least_size(rows[..rows.size - margin]) }
    } else if fade.floor_after<depth>(floor, stencil.least_tap) < negligible {
      floor = sweep<width, depth>(pattern, :measure, taps, edit rows, overlap)
      left -= depth
    } else {
      _ = sweep<width, depth>(pattern, :rest, taps, edit rows, overlap)
      left -= depth
    }
  }
}

// Takes `depth` steps in place. Returns the least size of a new value if that's its chore, or else
// zero. Each sum is added up from left to right and isn't fused, so it rounds as the textbook's
// does.
inline fn sweep<width, depth>(
  pattern: Pattern,
  chore: Chore,
  taps: [Row; width],
  edit rows: [Row],
  overlap: Size,
) -> F64 {
  require rows.size >= 3 * margin, overlap < lanes, (width - 1) * depth <= margin

  length = rows.size - margin
  lead = (width - 1) * depth
  var sums = [[[0.0; lanes]; width]; depth]
  for at in 0..lead {
    // Each strand goes on with the start of the next.
    row = rows[at]
    var next = [rows[at + overlap][0]; lanes]
    for lane in 0..lanes {
      next[lane] = if lane < lanes - 1 { row[(lane + 1) % lanes] } else { next[lane] }
    }

    rows[length + at] = next
    _ = feed<width, depth>(pattern, taps, edit sums, row)
  }

  var least = [F64.max_value(); lanes]
  for at in 0..length {
    var row = feed<width, depth>(pattern, taps, edit sums, rows[at + lead])
    if chore is :measure { lower(edit least, row) }
    if chore is :settle {
      for lane in 0..lanes {
        row[lane] = if row[lane].abs() < negligible { 0.0 } else { row[lane] }
      }
    }

    rows[at] = row
  }

  if chore is :measure { least_lane(least) } else { 0.0 }
}

// Passes the next row through `depth` steps, and returns the row that it completes.
// `sums[step][tap]` is the sum in that step that has got as far as that tap.
inline fn feed<width, depth>(
  pattern: Pattern,
  taps: [Row; width],
  edit sums: [[Row; width]; depth],
  next: Row,
) -> Row {
  var row = next
  for step in 0..depth {
    opening = times(taps[0], row)
    for tap in reverse 1..width {
      sums[step][tap] = if pattern is :two_apart and tap == 1 {
        sums[step][tap - 1]
      } else if pattern is :four_like_ends and tap == 3 {
        plus(sums[step][tap - 1], opening)
      } else {
        plus(sums[step][tap - 1], times(taps[tap], row))
      }
    }

    sums[step][0] = opening
    row = sums[step][width - 1]
  }

  row
}

inline fn times(a: Row, b: Row) -> Row {
  var product = [0.0; lanes]
  for lane in 0..lanes { product[lane] = a[lane] * b[lane] }
  product
}

inline fn plus(a: Row, b: Row) -> Row {
  var sum = [0.0; lanes]
  for lane in 0..lanes { sum[lane] = a[lane] + b[lane] }
  sum
}

inline fn lower(edit least: Row, row: Row) {
  for lane in 0..lanes {
    least[lane] = if least[lane] < row[lane].abs() { least[lane] } else { row[lane].abs() }
  }
}

inline fn least_lane(row: Row) -> F64 {
  var least = row[0]
  for lane in 1..lanes {
    least = if least < row[lane] { least } else { row[lane] }
  }

  least
}

inline fn least_size(rows: [Row]) -> F64 {
  var least = [F64.max_value(); lanes]
  for row in rows { lower(edit least, row) }
  least_lane(least)
}
