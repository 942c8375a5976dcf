// Divides a ring into pieces that can each take a leap by themselves.
import ./sliding { around, is_run }

// A piece of this size stays in a core's cache for the whole leap.
const largest_piece = 5_000

// How far apart the cells are at which the search for a level stretch starts.
const stride = 32

// A piece with a value this faint has to be settled in every step, at half the speed. So the tails
// that fade to zero get pieces of their own. Missing one only costs time.
const faint = 1e-110
const faint_stride = 128

pub type Piece =
  | level            // Its cells, and those that they can see, all have one value.
  | busy(List<F64>)  // It holds a copy of the cells that it can see past its end.

// Each piece has the cells from its own bound up to the next.
pub data Plan { bounds: List<Int> = [0], pieces: List<Piece> = [] }

// What the piece says is true of the cells from `start` up to `end`.
pub spec fn Piece.fits(self, values: [F64], start: Int, end: Int, sight: Int) -> Bool {
  0 <= start <= end <= values.size and match self {
    :level => every cell in start..end + sight { around(values, cell) == around(values, start) }
    :busy(beyond) => is_run(beyond, values, end)
      and beyond.size == if end - start == values.size { 0 } else { sight }
  }
}

// The pieces follow each other from the first cell up to `end`, and each fits its cells.
pub spec fn Plan.covers(self, values: [F64], end: Int, sight: Int) -> Bool {
  @bounds.size == @pieces.size + 1
    and @bounds[0] == 0
    and @bounds[@pieces.size] == end
    and every at, piece in @pieces { piece.fits(values, @bounds[at], @bounds[at + 1], sight) }
}

// They cover the cells up to their last bound, which isn't past `limit`.
spec fn Plan.is_sound(self, values: [F64], limit: Int, sight: Int) -> Bool {
  @bounds.size > @pieces.size
    and 0 <= @bounds[@pieces.size] <= limit
    and @covers(values, @bounds[@pieces.size], sight)
}

// Plans a leap in which a cell's new value depends on itself and the `sight` cells to its right.
pub fn plan(values: [F64], sight: Size) -> Plan {
  claim result.covers(values, values.size, sight)

  var found = Plan {}, at: Size = 0

  // A level stretch costs the busy piece before it a copy of `sight` cells, so it has to save more.
  while at + 2 * sight < values.size {
    // The pieces so far fit their cells, and end where the search has got to, or before.
    invariant found.is_sound(values, min(at, values.size), sight)

    level = values[at]
    count = if values[at + 2 * sight] == level { count_leading(values[at..], level) } else { 0 }
    if count > 2 * sight {
      past_seam = if at + count == values.size { count_leading(values[..sight], level) } else { 0 }
      found.add_busy(values, at, sight)
      proof level_stretch(values, at, count, past_seam)
      found.add(:level, at + count + past_seam - sight)
    }

    at += max(count, stride)
  }

  found.add_busy(values, values.size, sight)
  found
}

fn Plan.add(edit self, take piece: Piece, end: Size) {
  @pieces.push(piece)
  @bounds.push(end)
}

// Makes busy pieces of the cells that are left before `end`, and keeps long stretches with no faint
// value apart from the rest.
fn Plan.add_busy(edit self, values: [F64], end: Size, sight: Size) {
  proved require @is_sound(values, end, sight), end <= values.size
  claim @covers(values, end, sight)

  var clear_from = @bounds[@pieces.size]
  for at in clear_from..min(end + sight, values.size) by faint_stride {
    invariant @is_sound(values, end, sight)

    if values[at].abs() >= faint { continue }
    clear_to = at - faint_stride - sight
    if clear_to - clear_from > 2 * sight {
      @add_evenly(values, clear_from, sight)
      @add_evenly(values, clear_to, sight)
    }

    clear_from = at + faint_stride
  }

  if end - clear_from > 2 * sight { @add_evenly(values, clear_from, sight) }
  @add_evenly(values, end, sight)
}

// Shares the cells that are left before `end` evenly among as few busy pieces as will hold them.
fn Plan.add_evenly(edit self, values: [F64], end: Size, sight: Size) {
  proved require @is_sound(values, values.size, sight), end <= values.size
  claim @covers(values, max(end, (old self).bounds[(old self).pieces.size]), sight)

  var start = @bounds[@pieces.size]
  spec last = max(end, start)
  for left in reverse 1..(end - start).ceil_div(largest_piece) + 1 {
    invariant @covers(values, start, sight) and 0 <= start <= last

    size = (end - start) / left
    start += size

    // A whole ring needs no copy, since it wraps round by itself.
    @add(:busy(cells_from(values, start, if size == values.size { 0 } else { sight })), start)
  }
}

fn cells_from(values: [F64], first: Size, count: Size) -> List<F64> {
  claim result.size == count and is_run(result, values, first)

  before_seam = values[first..].first_items(count)
  before_seam + values[..count - before_seam.size]
}

// Counts the values at the start that equal `level`.
simd fn count_leading(values: [F64], level: F64) -> Size {
  claim result <= values.size and every value in values[..result] { value == level }

  for at, value in values {
    if value != level { return at }
  }

  values.size
}

// A level stretch can go on past the seam.
proof fn level_stretch(values: [F64], at: Int, count: Int, past_seam: Int) {
  require 0 <= at < at + count <= values.size, 0 <= past_seam <= values.size
  require past_seam == 0 or at + count == values.size
  require every value in values[at..][..count] { value == values[at] }
  require every value in values[..past_seam] { value == values[at] }
  claim every cell in at..at + count + past_seam { around(values, cell) == around(values, at) }
}
