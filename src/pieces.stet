// Divides a ring into pieces that can each take a leap by themselves.

// A piece of this size stays in a core's cache for the whole leap.
const largest_piece = 5_000

// How far apart the cells are at which the search for a level stretch starts.
const stride = 32

// A piece with a value this faint has to be settled in every step, at half the speed. So the tails
// that fade to zero get pieces of their own. Missing one only costs time.
const faint = 1e-110
const faint_stride = 128

pub type Piece =
  | level            // Its cells, and those that they can see, all have one value.
  | busy(List<F64>)  // It holds a copy of the cells that it can see past its end.

// Each piece has the cells from its own bound up to the next.
pub data Plan { bounds: List<Int> = [0], pieces: List<Piece> = [] }

// Plans a leap in which a cell's new value depends on itself and the `sight` cells to its right.
pub fn plan(values: [F64], sight: Size) -> Plan {
  var found = Plan {}, at: Size = 0

  // A level stretch costs the busy piece before it a copy of `sight` cells, so it has to save more.
  while at + 2 * sight < values.size {
    level = values[at]
    count = if values[at + 2 * sight] == level { count_leading(values[at..], level) } else { 0 }
    if count > 2 * sight {
      past_seam = if at + count == values.size { count_leading(values[..sight], level) } else { 0 }
      found.add_busy(values, at, sight)
      found.add(:level, at + count + past_seam - sight)
    }

    at += max(count, stride)
  }

  found.add_busy(values, values.size, sight)
  found
}

fn Plan.add(edit self, take piece: Piece, end: Size) {
  @pieces.push(piece)
  @bounds.push(end)
}

// Makes busy pieces of the cells that are left before `end`, and keeps long stretches with no faint
// value apart from the rest.
fn Plan.add_busy(edit self, values: [F64], end: Size, sight: Size) {
  var clear_from = @bounds[@pieces.size]
  for at in clear_from..min(end + sight, values.size) by faint_stride {
    if values[at].abs() >= faint { continue }
    clear_to = at - faint_stride - sight
    if clear_to - clear_from > 2 * sight {
      @add_evenly(values, clear_from, sight)
      @add_evenly(values, clear_to, sight)
    }

    clear_from = at + faint_stride
  }

  if end - clear_from > 2 * sight { @add_evenly(values, clear_from, sight) }
  @add_evenly(values, end, sight)
}

// Shares the cells that are left before `end` evenly among as few busy pieces as will hold them.
fn Plan.add_evenly(edit self, values: [F64], end: Size, sight: Size) {
  var start = @bounds[@pieces.size]
  for left in reverse 1..=(end - start).ceil_div(largest_piece) {
    size = (end - start) / left
    start += size

    // A whole ring needs no copy, since it wraps round by itself.
    @add(:busy(cells_from(values, start, if size == values.size { 0 } else { sight })), start)
  }
}

fn cells_from(values: [F64], first: Size, count: Size) -> List<F64> {
  before_seam = values[first..].first_items(count)
  before_seam + values[..count - before_seam.size]
}

// Counts the values at the start that equal `level`.
simd fn count_leading(values: [F64], level: F64) -> Size {
  for at, value in values {
    if value != level { return at }
  }

  values.size
}
