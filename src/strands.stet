// The vector code that takes many steps in a row, when none of them can blow up.
//
// The ring is cut into eight strands, which lie side by side, one in each lane. So a cell's
// neighbors are in the same lane of the next rows, and each row is loaded once for several steps.
part proofs/sweep, proofs/steps, proofs/layout

import ./fade { cancels_cleanly, faded, has_floor, need_no_settling }
import ./ring { negligible }
import ./sliding { after_slides, around, is_run, partial_sum, stays_bounded }
import ./stencil { Pattern, Stencil }
import ./swell { is_modest }
import ./textbook { is_bounded, is_ordinary, settled, wrapped }

pub const lanes = 8
type Row = [F64; lanes]

// The rows past the strands' ends that a sweep may read.
const margin = 8

// The margin is filled from the first rows, so there have to be enough of those.
pub const fewest_cells = 2 * lanes * margin

// Room is made for this many rows at a time, so that pieces of any size reuse each other's memory.
const rows_reserved = 640

// While some value is nearly negligible, this many steps are taken before looking again.
const settling_steps = 64

// The rows hold the ring's values, though a zero may have the other sign.
spec fn holds(rows: [Row], ring: [F64]) -> Bool {
  opaque

  length = rows.size - margin
  every at in 0..length {
    every lane in 0..lanes { rows[at][lane] == around(ring, lane * length + at) }
  }
}

// The strands are as long as this ring needs, and the last overlaps the first by `overlap` cells.
spec fn has_room(rows: [Row], overlap: Int, ring: [F64]) -> Bool {
  rows.size >= 3 * margin
    and 0 <= overlap < lanes
    and (rows.size - margin) * lanes == ring.size + overlap
}

// No step blows up, and the reasons for not settling their sums are sound.
pub spec fn can_leap(ring: [F64], taps: [F64], steps: Int) -> Bool {
  opaque

  is_modest(taps) and cancels_cleanly(taps) and stays_bounded(ring, taps, steps)
}

// Takes the stencil's steps on the ring that `own` and then `beyond` make, and keeps `own`'s part.
pub fn advance(stencil: Stencil, edit own: [F64], beyond: [F64], steps: Size) {
  require own.size + beyond.size >= fewest_cells
  spec ring = old own + beyond
  claim if can_leap(ring, stencil.taps, steps) and is_ordinary(ring) {
    identical(own, after_slides(ring, stencil.taps, steps)[..own.size])
  }

  spec start = own + beyond
  spec is_sound = can_leap(start, stencil.taps, steps) and is_ordinary(start)
  spec end = after_slides(start, stencil.taps, steps)
  var rows = cut(own, beyond)
  proof if is_sound { cut_rows_hold(rows, start) }
  overlap = (rows.size - margin) * lanes - own.size - beyond.size
  take_steps(stencil, edit rows, overlap, steps, proof_only(start))
  join(rows, edit own, proof_only(end))
  proof if is_sound { joined_cells(own, start, stencil.taps, steps) }
}

inline fn transposed(block: [Row; lanes]) -> [Row; lanes] {
  claim every row in 0..lanes {
    every lane in 0..lanes { identical(result[row][lane], block[lane][row]) }
  }

  var turned = [[0.0; lanes]; lanes]
  for row in 0..lanes {
    for lane in 0..lanes { turned[row][lane] = block[lane][row] }
  }

  turned
}

// If the cells don't divide evenly, the last strand goes on round the ring, and overlaps the first.
simd fn cut(own: [F64], beyond: [F64]) -> List<Row> {
  require own.size + beyond.size > 0
  claim result.size == (own.size + beyond.size).ceil_div(lanes) + margin
  claim every at in 0..result.size - margin {
    is_row(result[at], own + beyond, result.size - margin, at)
  }

  length = (own.size + beyond.size).ceil_div(lanes)
  var rows = List<Row>()
  rows.reserve((length + margin).round_up(rows_reserved))
  rows.grow_to(length + margin, [0.0; lanes])
  for top in 0..length by lanes {
    turned = transposed(block_at(own, beyond, length, top))

    // Transposing a block gives its rows, with one cell from each strand.
    prove every row in 0..lanes { is_row(turned[row], own + beyond, length, top + row) }
    for row in 0..lanes { rows[top + row] = turned[row] }
  }

  rows
}

// Returns the next few cells of each strand, from `top` on.
inline fn block_at(own: [F64], beyond: [F64], length: Size, top: Size) -> [Row; lanes] {
  proved require own.size + beyond.size > 0
  claim every lane in 0..lanes { is_run(result[lane], own + beyond, lane * length + top) }

  var block = [[0.0; lanes]; lanes]
  for lane in 0..lanes { block[lane] = cells_from(own, beyond, lane * length + top) }
  block
}

inline fn cells_from(own: [F64], beyond: [F64], first: Size) -> Row {
  proved require own.size + beyond.size > 0
  claim is_run(result, own + beyond, first)

  if first + lanes <= own.size { return row_of(own[first..first + lanes]) }
  past = first - own.size
  if 0 <= past <= beyond.size - lanes { return row_of(beyond[past..past + lanes]) }
  cells_across_seam(own, beyond, first)
}

inline fn row_of(cells: [F64]) -> Row {
  require cells.size == lanes
  claim every lane in 0..lanes { identical(result[lane], cells[lane]) }

  var row = [0.0; lanes]
  for lane in 0..lanes { row[lane] = cells[lane] }
  row
}

fn cells_across_seam(own: [F64], beyond: [F64], first: Size) -> Row {
  proved require own.size + beyond.size > 0
  claim is_run(result, own + beyond, first)

  var row = [0.0; lanes]
  var filled: Size = 0
  while filled < lanes {
    invariant filled <= lanes and is_run(row[..filled], own + beyond, first)

    cell = (first + filled) % (own.size + beyond.size)
    rest = if cell < own.size { own[cell..] } else { beyond[cell - own.size..] }
    count = min(rest.size, lanes - filled)
    row[filled..filled + count].copy_from(rest[..count])
    filled += count
  }

  row
}

// Lays the strands end to end again, as far as `own` has room. Adding zero turns a -0, which an
// unsettled sum can be, into the textbook's 0.
simd fn join(rows: [Row], edit own: [F64], ring: ProofOnly<List<F64>>) {
  proved require own.size <= (rows.size - margin) * lanes
  claim if holds(rows, ring) {
    every cell in 0..own.size { is_joined(own, ring, cell) }
  }

  length = rows.size - margin
  for top in 0..length by lanes {
    var block = [[0.0; lanes]; lanes]
    for row in 0..lanes { block[row] = rows[top + row] }
    turned = transposed(block)
    for lane in 0..lanes {
      // The strands before this one have their cells back, as far as this block goes.
      invariant if holds(rows, ring) { are_joined(own, ring, length, top, lane) }

      spec before = own
      put_back(rows, turned[lane], edit own, lane, top)
      proof if holds(rows, ring) { one_more_strand(before, own, rows, ring, lane, top) }
    }
  }

  proof if holds(rows, ring) { all_joined(own, ring, length) }
}

// `cells` are one strand's, from the row `top` on.
inline fn put_back(rows: [Row], cells: Row, edit own: [F64], lane: Size, top: Size) {
  proved require lane < lanes, top < rows.size - margin
  proved require every row in 0..lanes { identical(cells[row], rows[top + row][lane]) }
  claim is_put_back(old own, own, rows, lane, top)

  length = rows.size - margin
  first = lane * length + top
  count = min(length - top, own.size - first)
  if count >= lanes {
    edit part = own[first..first + lanes]
    for row in 0..lanes { part[row] = cells[row] + 0.0 }
  } else {
    for row in 0..count { own[first + row] = rows[top + row][lane] + 0.0 }
  }
}

simd fn take_steps(
  stencil: Stencil,
  edit rows: [Row],
  overlap: Size,
  steps: Size,
  ring: ProofOnly<List<F64>>,
) {
  proved require has_room(rows, overlap, ring)
  claim if can_leap(ring, stencil.taps, steps) and holds(old rows, ring) {
    holds(rows, after_slides(ring, stencil.taps, steps))
  }

  match stencil.pattern {
    :one => take_steps_as<1, 4>(:one, stencil, edit rows, overlap, steps, ring)
    :two => take_steps_as<2, 4>(:two, stencil, edit rows, overlap, steps, ring)
    :two_apart => take_steps_as<3, 4>(:two_apart, stencil, edit rows, overlap, steps, ring)
    :three => take_steps_as<3, 2>(:three, stencil, edit rows, overlap, steps, ring)
    :four => take_steps_as<4, 2>(:four, stencil, edit rows, overlap, steps, ring)
    :four_like_ends =>
      take_steps_as<4, 2>(:four_like_ends, stencil, edit rows, overlap, steps, ring)
    :five => take_steps_as<5, 2>(:five, stencil, edit rows, overlap, steps, ring)
  }
}

// What a sweep does with its sums, besides storing them.
type Chore =
  | rest
  | measure  // Find the one that's nearest to zero.
  | settle   // Make the negligible ones zero.

// Settling costs as much as the sums do, so it's left out while no value can be negligible.
inline fn take_steps_as<width, depth>(
  pattern: Pattern,
  stencil: Stencil,
  edit rows: [Row],
  overlap: Size,
  steps: Size,
  ring: ProofOnly<List<F64>>,
) {
  proved require has_room(rows, overlap, ring),
    pattern == stencil.pattern,
    width == stencil.taps.size
  claim if can_leap(ring, stencil.taps, steps) and holds(old rows, ring) {
    holds(rows, after_slides(ring, stencil.taps, steps))
  }

  spec is_sound = can_leap(ring, stencil.taps, steps) and holds(rows, ring)
  taps = in_every_lane<width>(stencil.taps)
  fading = fade.floor_after<depth>(1.0, stencil.least_tap)

  // No value lies between zero and `floor`.
  var floor = least_size(rows[..rows.size - margin]), left: Size = steps
  proof if is_sound {
    floor_of_rows(rows, overlap, floor, ring, stencil.taps, steps, 0)
  }

  while left > 0 {
    invariant left <= steps

    // The rows hold the ring after the steps so far.
    invariant if is_sound { holds(rows, after_slides(ring, stencil.taps, steps - left)) }
    invariant if is_sound and left > 0 {
      has_floor(after_slides(ring, stencil.taps, steps - left), floor)
    }

    spec input = Input { pattern, taps, rows, overlap }
    spec floor_before = floor
    floor = fade.floor_after<depth>(floor, stencil.least_tap)
    if left < depth or floor < negligible {
      count = min(left, settling_steps)
      for done in 0..count {
        invariant if is_sound {
          holds(rows, after_slides(ring, stencil.taps, steps - left + done))
        }

        spec unsettled = Input { pattern, taps, rows, overlap }
        _ = sweep<width, 1>(pattern, :settle, taps, edit rows, overlap)
        proof if is_sound {
          settling_sweep(rows, unsettled, ring, stencil.taps, steps, steps - left + done)
        }
      }

      left -= count
      if left > 0 {
        floor = least_size(rows[..rows.size - margin])
        proof if is_sound {
          floor_of_rows(rows, overlap, floor, ring, stencil.taps, steps, steps - left)
        }
      }
    } else if floor * fading < negligible {
      floor = sweep<width, depth>(pattern, :measure, taps, edit rows, overlap)
      proof if is_sound {
        quick_sweep(rows, input, :measure, depth, floor_before, ring, stencil, steps, steps - left)
        floor_of_rows(rows, overlap, floor, ring, stencil.taps, steps, steps - left + depth)
      }

      left -= depth
    } else {
      _ = sweep<width, depth>(pattern, :rest, taps, edit rows, overlap)
      proof if is_sound {
        quick_sweep(rows, input, :rest, depth, floor_before, ring, stencil, steps, steps - left)
      }

      left -= depth
    }
  }
}

inline fn in_every_lane<width>(taps: [F64]) -> [Row; width] {
  proved require taps.size == width
  claim are_spread(result, taps)

  var rows = [[0.0; lanes]; width]
  for tap in 0..width { rows[tap] = [taps[tap]; lanes] }
  rows
}

// Takes `depth` steps in place. Returns the least size of a new value if that's its chore, or else
// zero. Each sum is added up from left to right and isn't fused, so it rounds as the textbook's
// does.
inline fn sweep<width, depth>(
  pattern: Pattern,
  chore: Chore,
  taps: [Row; width],
  edit rows: [Row],
  overlap: Size,
) -> F64 {
  require rows.size >= 3 * margin, overlap < lanes, (width - 1) * depth <= margin
  claim is_swept(rows, Input { pattern, taps, rows: old rows, overlap }, chore, depth)
  claim if chore is :measure { is_floor(result, rows[..rows.size - margin]) }

  length = rows.size - margin
  lead = (width - 1) * depth
  spec input = Input { pattern, taps, rows, overlap }
  var sums = [[[0.0; lanes]; width]; depth]

  // The first rows start the sums off, and are copied past the end for the last sums to read.
  for at in 0..lead {
    invariant every done in length..length + at {
      identical(rows[done], row_at(input.rows, overlap, done))
    }

    row = rows[at]
    rows[length + at] = moved_down(row, rows[at + overlap][0])
    _ = feed<width, depth>(pattern, taps, edit sums, row, proof_only(Progress { input, fed: at }))
  }

  var least = [F64.max_value(); lanes]
  for at in 0..length {
    // The rows from here on still hold the old values.
    invariant every ahead in at..length + lead {
      identical(rows[ahead], row_at(input.rows, overlap, ahead))
    }

    // The sums are `lead` rows ahead of the stores, so no row is overwritten before it's fed.
    invariant every step in 0..depth { has_sums(sums[step], input, at + lead, step) }
    invariant every done in 0..at { is_swept_row(rows[done], input, chore, depth, done) }
    invariant if chore is :measure { are_floors(least, rows[..at]) }

    var row = feed<width, depth>(
      pattern,
      taps,
      edit sums,
      rows[at + lead],
      proof_only(Progress { input, fed: at + lead }),
    )
    if chore is :measure { lower(edit least, row) }
    if chore is :settle { row = settled_row(row) }
    rows[at] = row
  }

  if chore is :measure { least_lane(least) } else { 0.0 }
}

// Each strand goes on with the start of the next, and the last one with `last`.
inline fn moved_down(row: Row, last: F64) -> Row {
  claim identical(result, [row[1], row[2], row[3], row[4], row[5], row[6], row[7], last])

  var next = [last; lanes]
  for lane in 0..lanes {
    next[lane] = if lane < lanes - 1 { row[(lane + 1) % lanes] } else { next[lane] }
  }

  next
}

inline fn settled_row(sums: Row) -> Row {
  claim every lane in 0..lanes { identical(result[lane], settled(sums[lane])) }

  var row = sums
  for lane in 0..lanes {
    row[lane] = if row[lane].abs() < negligible { 0.0 } else { row[lane] }
  }

  row
}

// Passes the next row through `depth` steps, and returns the row that it completes.
// `sums[step][tap]` is the sum in that step that has got as far as that tap.
inline fn feed<width, depth>(
  pattern: Pattern,
  taps: [Row; width],
  edit sums: [[Row; width]; depth],
  next: Row,
  progress: ProofOnly<Progress>,
) -> Row {
  spec input = progress.input
  spec fed = progress.fed
  proved require input.pattern == pattern, identical(input.taps, taps), fed >= 0
  proved require identical(next, row_at(input.rows, input.overlap, fed))
  proved require every step in 0..depth { has_sums(sums[step], input, fed, step) }
  claim every step in 0..depth { has_sums(sums[step], input, fed + 1, step) }
  claim identical(result, row_after(input, fed + 1, depth))

  var row = next
  for step in 0..depth {
    invariant identical(row, row_after(progress.input, progress.fed + 1, step))

    feed_step<width>(pattern, taps, edit sums[step], row)
    row = sums[step][width - 1]
  }

  row
}

inline fn feed_step<width>(
  pattern: Pattern,
  taps: [Row; width],
  edit sums: [Row; width],
  row: Row,
) {
  claim is_fed(pattern, taps, old sums, row, sums)

  opening = times(taps[0], row)
  for tap in reverse 1..width {
    sums[tap] = if pattern is :two_apart and tap == 1 {
      sums[tap - 1]
    } else if pattern is :four_like_ends and tap == 3 {
      plus(sums[tap - 1], opening)
    } else {
      plus(sums[tap - 1], times(taps[tap], row))
    }
  }

  sums[0] = opening
}

inline fn times(a: Row, b: Row) -> Row {
  claim every lane in 0..lanes { identical(result[lane], a[lane] * b[lane]) }

  var product = [0.0; lanes]
  for lane in 0..lanes { product[lane] = a[lane] * b[lane] }
  product
}

inline fn plus(a: Row, b: Row) -> Row {
  claim every lane in 0..lanes { identical(result[lane], a[lane] + b[lane]) }

  var sum = [0.0; lanes]
  for lane in 0..lanes { sum[lane] = a[lane] + b[lane] }
  sum
}

inline fn lower(edit least: Row, row: Row) {
  claim every lane in 0..lanes {
    identical(
      least[lane],
      if row[lane].abs() < (old least)[lane] { row[lane].abs() } else { (old least)[lane] },
    )
  }

  for lane in 0..lanes {
    least[lane] = if row[lane].abs() < least[lane] { row[lane].abs() } else { least[lane] }
  }
}

inline fn least_lane(row: Row) -> F64 {
  claim if every lane in 0..lanes { row[lane] >= 0.0 } {
    every lane in 0..lanes { 0.0 <= result <= row[lane] }
  }

  var least = row[0]
  for lane in 1..lanes {
    least = if least < row[lane] { least } else { row[lane] }
  }

  least
}

inline fn least_size(rows: [Row]) -> F64 {
  claim is_floor(result, rows)

  var least = [F64.max_value(); lanes]
  for at, row in rows {
    invariant are_floors(least, rows[..at])

    lower(edit least, row)
  }

  least_lane(least)
}
