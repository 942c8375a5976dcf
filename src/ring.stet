// The ring of cells, and the vector code that takes it through a time step.

// How much of each neighbor goes into a cell's new value, from left to right. The cell's own weight
// is the middle one.
pub type Weights = List<F64> where it.size % 2 == 1

// A value further from zero than this has blown up. Every shape starts 1 high.
pub const blow_up_limit = 10.0

// A value nearer to zero than this becomes zero. A smeared shape's tails would otherwise fade into
// subnormal floats, which made large rings three to five times slower.
const negligible = 1e-200

// The cells that are worked out side by side: four AVX-512 vectors, or eight with AVX2.
const row = 32

// Returns how many neighbors the weights reach on each side.
pub fn reach(weights: Weights) -> Size { weights.size / 2 }

// Each buffer is the ring cut open and laid flat, with its pattern carried on past both ends. So
// the vector code never has to wrap an index, and a ring of any size is a whole number of rows.
pub type Ring { weights: Weights, pub readonly cells: Size, current: List<F64>, next: List<F64> }

pub fn Ring.new(values: [F64], weights: Weights) -> Ring {
  require weights.size <= values.size

  margin = reach(weights)
  var current = List.filled(values.size.round_up(row) + 2 * margin, 0.0)
  current[margin..margin + values.size].copy_from(values)
  Ring { weights, cells: values.size, next: List.filled(current.size, 0.0), current }
}

pub fn Ring.values(self) -> [F64] { @current[reach(@weights)..reach(@weights) + @cells] }

// Gives every cell its new value. Returns false if any of them has blown up.
pub fn Ring.step(edit self) -> Bool {
  margin = reach(@weights)
  fill_margins(edit @current, margin, @cells)
  is_bounded = sweep(@weights, @current, edit @next[margin..@current.size - margin])
  swap(edit @current, edit @next)
  is_bounded
}

fn fill_margins(edit buffer: [F64], margin: Size, cells: Size) {
  for at in 0..margin { buffer[at] = buffer[at + cells] }
  for at in margin + cells..buffer.size { buffer[at] = buffer[at - cells] }
}

// Sets each `to[at]` to the weighted sum of the values that start at `from[at]`. It doesn't fuse
// its multiplications and additions, since that's very slow on older processors.
simd fn sweep(weights: [F64], from: [F64], edit to: [F64]) -> Bool {
  require to.size % row == 0, from.size == to.size + weights.size - 1

  var alarms = [0.0; row]
  for at in 0..to.size by row {
    var sums = [0.0; row]
    for tap, weight in weights {
      neighbors = from[at + tap..at + tap + row]
      for lane in 0..row { sums[lane] += weight * neighbors[lane] }
    }

    // A NaN fails this comparison, so it raises the alarm too.
    for lane in 0..row {
      alarms[lane] = if sums[lane].abs() <= blow_up_limit { alarms[lane] } else { 1.0 }
    }

    for lane in 0..row {
      to[at + lane] = if sums[lane].abs() < negligible { 0.0 } else { sums[lane] }
    }
  }

  var raised = 0
  for lane in 0..row {
    raised |= if alarms[lane] == 0.0 { 0 } else { 1 }
  }

  raised == 0
}
