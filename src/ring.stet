// The ring of cells, and the vector code that takes it through a time step.
import ./textbook { is_bounded, ring_sum, settled, stepped, wrapped }

// How much of each neighbor goes into a cell's new value, from left to right. The cell's own weight
// is the middle one.
pub type Weights = List<F64> where it.size % 2 == 1

// A value further from zero than this has blown up. Every shape starts 1 high.
pub const blow_up_limit = 10.0

// A value nearer to zero than this becomes zero. A smeared shape's tails would otherwise fade into
// subnormal floats, which made large rings three to five times slower.
pub const negligible = 1e-200

// The cells that are worked out side by side: four AVX-512 vectors, or eight with AVX2.
const row = 32

// Returns how many neighbors the weights reach on each side.
pub fn reach(weights: Weights) -> Size { weights.size / 2 }

// Each buffer is the ring cut open and laid flat, with its pattern carried on past both ends. So
// the vector code never has to wrap an index, and a ring of any size is a whole number of rows.
pub type Ring {
  pub readonly weights: Weights,
  pub readonly cells: Size,
  current: List<F64>,
  next: List<F64>,
}
  claim @weights.size <= @cells and @next.size == @current.size
  claim @current.size - @weights.size + 1 >= @cells
    and (@current.size - @weights.size + 1) % row == 0

pub fn Ring.new(values: [F64], weights: Weights) -> Ring {
  require weights.size <= values.size
  claim identical(result.values(), values) and identical(result.weights, weights)

  margin = reach(weights)
  var current = List.filled(values.size.round_up(row) + 2 * margin, 0.0)
  current[margin..margin + values.size].copy_from(values)
  Ring { weights, cells: values.size, next: List.filled(current.size, 0.0), current }
}

pub fn Ring.values(self) -> [F64] { @current[reach(@weights)..reach(@weights) + @cells] }

// Gives every cell its new value. Returns false if any of them has blown up.
pub fn Ring.step(edit self) -> Bool {
  claim identical(@values(), stepped((old self).values(), @weights))
  claim result == is_bounded(@values())
  claim identical(@weights, old @weights)

  margin = reach(@weights)
  spec before = @values()
  fill_margins(edit @current, margin, @cells)
  spec width = @current.size - 2 * margin
  prove every at in 0..width {
    identical(
      flat_sum(@weights, @current, at, @weights.size),
      ring_sum(before, @weights, wrapped(at, @cells), @weights.size),
    )
  } by {
    sums_agree(before, @weights, @current, at, @weights.size)
  }

  is_calm = sweep(@weights, @current, edit @next[margin..@current.size - margin])
  swap(edit @current, edit @next)

  // The spare lanes of the last row repeat real cells, so they can't raise a false alarm.
  prove every at in 0..width {
    identical(@current[margin + at], @values()[wrapped(at, @cells)])
  }

  is_calm
}

fn fill_margins(edit buffer: [F64], margin: Size, cells: Size) {
  require margin < cells, margin + cells <= buffer.size
  claim every at in 0..buffer.size {
    identical(buffer[at], (old buffer)[margin + wrapped(at - margin, cells)])
  }

  for at in 0..margin { buffer[at] = buffer[at + cells] }
  for at in margin + cells..buffer.size { buffer[at] = buffer[at - cells] }
}

// Adds up the first `taps` weights, times the values of a flat buffer that start at `at`.
spec fn flat_sum(weights: [F64], from: [F64], at: Int, taps: Int) -> F64 {
  require 0 <= taps <= weights.size, 0 <= at, at + weights.size <= from.size
  decreases taps

  if taps == 0 { return 0.0 }
  flat_sum(weights, from, at, taps - 1) + weights[taps - 1] * from[at + taps - 1]
}

// Once its margins are filled, the flat buffer gives each cell the neighbors that the ring does.
proof fn sums_agree(values: [F64], weights: [F64], flat: [F64], at: Int, taps: Int) {
  require values.size > 0, 0 <= taps <= weights.size, 0 <= at, at + weights.size <= flat.size
  require every place in 0..flat.size {
    identical(flat[place], values[wrapped(place - weights.size / 2, values.size)])
  }

  claim identical(
    flat_sum(weights, flat, at, taps),
    ring_sum(values, weights, wrapped(at, values.size), taps),
  )
  decreases taps

  if taps > 0 {
    sums_agree(values, weights, flat, at, taps - 1)
    textbook.wrapping_early(at, taps - 1 - weights.size / 2, values.size)
  }
}

// Sets each `to[at]` to the weighted sum of the values that start at `from[at]`. It doesn't fuse
// its multiplications and additions, since that's very slow on older processors.
simd fn sweep(weights: [F64], from: [F64], edit to: [F64]) -> Bool {
  require to.size % row == 0, from.size == to.size + weights.size - 1
  claim every at in 0..to.size {
    identical(to[at], settled(flat_sum(weights, from, at, weights.size)))
  }

  claim result == is_bounded(to)

  var alarms = [0.0; row]
  for at in 0..to.size by row {
    // The rows so far have their new values, and the alarms are silent only if all are bounded.
    invariant every done in 0..at {
      identical(to[done], settled(flat_sum(weights, from, done, weights.size)))
    }

    invariant (every lane in 0..row { alarms[lane] == 0.0 })
      == every done in 0..at { to[done].abs() <= 10.0 }

    var sums = [0.0; row]
    for tap, weight in weights {
      invariant every lane in 0..row {
        identical(sums[lane], flat_sum(weights, from, at + lane, tap))
      }

      neighbors = from[at + tap..at + tap + row]
      for lane in 0..row { sums[lane] += weight * neighbors[lane] }
    }

    // A NaN fails this comparison, so it raises the alarm too.
    for lane in 0..row {
      alarms[lane] = if sums[lane].abs() <= blow_up_limit { alarms[lane] } else { 1.0 }
    }

    for lane in 0..row {
      to[at + lane] = if sums[lane].abs() < negligible { 0.0 } else { sums[lane] }
    }
  }

  var raised = 0
  for lane in 0..row {
    invariant (raised == 0) == every seen in 0..lane { alarms[seen] == 0.0 }

    raised += if alarms[lane] == 0.0 { 0 } else { 1 }
  }

  raised == 0
}
