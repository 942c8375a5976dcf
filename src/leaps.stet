// Takes a ring through many steps at a time, for as long as none of them can blow up.
import parallel
import ./pieces
import ./stencil { Stencil }
import ./strands { lanes }

// A shorter leap wouldn't repay cutting the ring into strands.
const shortest_leap = 8

// Takes up to `steps` steps, and returns how many. It stops early if a blow-up may be near. The
// values have to be finite, and none may be -0.
pub fn advance(stencil: Stencil, edit values: [F64], steps: Size) -> Size {
  require values.size >= strands.fewest_cells

  var taken: Size = 0, turn = 0, peak = peak_of(values)
  while taken < steps {
    longest = stencil.swells.safe_steps(peak)
    if longest < shortest_leap { break }
    count = min(longest, steps - taken)
    peak = leap(stencil, edit values, count)
    taken += count
    turn = (turn + stencil.drift * count).floor_mod(values.size)
  }

  values.rotate_left(turn)
  taken
}

// Takes the stencil's steps a piece at a time, and returns the new peak. Idle cores join in.
fn leap(stencil: Stencil, edit values: [F64], steps: Size) -> F64 {
  sight = max(steps * (stencil.taps.size - 1), strands.fewest_cells)
  plan = pieces.plan(values, sight)
  peak_of(parallel.map_parts(edit values, plan.bounds, (at, edit own) => {
    match plan.pieces[at] {
      :level => {
        level = stencil.level_after(own[0], steps)
        if level.bits() != own[0].bits() { own.fill(level) }
        level.abs()
      }
      :busy(beyond) => {
        strands.advance(stencil, edit own, beyond, steps)
        peak_of(own)
      }
    }
  }))
}

// Returns how far from zero the furthest value is. None may be a NaN.
simd fn peak_of(values: [F64]) -> F64 {
  var peaks = [0.0; 4 * lanes], at: Size = 0
  while at + peaks.size <= values.size {
    for lane in 0..peaks.size {
      size = values[at + lane].abs()
      peaks[lane] = if peaks[lane] > size { peaks[lane] } else { size }
    }

    at += peaks.size
  }

  var peak = 0.0
  for size in peaks {
    peak = if peak > size { peak } else { size }
  }

  for value in values[at..] { peak = max(peak, value.abs()) }
  peak
}
