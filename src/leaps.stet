// Takes a ring through many steps at a time, for as long as none of them can blow up.
import ./stencil { Stencil }
import ./strands { lanes }

// A shorter leap wouldn't repay cutting the ring into strands.
const shortest_leap = 8

// Takes up to `steps` steps, and returns how many. It stops early if a blow-up may be near.
pub fn advance(stencil: Stencil, edit values: [F64], steps: Size) -> Size {
  require values.size >= strands.fewest_cells

  var taken: Size = 0, turn = 0
  while taken < steps {
    longest = stencil.longest_leap(peak_of(values))
    if longest < shortest_leap { break }
    count = min(longest, steps - taken)
    strands.advance(stencil, edit values, [], count)
    taken += count
    turn = (turn + stencil.drift * count).floor_mod(values.size)
  }

  values.rotate_left(turn)
  taken
}

// Returns how far from zero the furthest value is. None may be a NaN.
simd fn peak_of(values: [F64]) -> F64 {
  var peaks = [0.0; 4 * lanes], at: Size = 0
  while at + peaks.size <= values.size {
    for lane in 0..peaks.size {
      size = values[at + lane].abs()
      peaks[lane] = if peaks[lane] > size { peaks[lane] } else { size }
    }

    at += peaks.size
  }

  var peak = 0.0
  for size in peaks {
    peak = if peak > size { peak } else { size }
  }

  for value in values[at..] { peak = max(peak, value.abs()) }
  peak
}
