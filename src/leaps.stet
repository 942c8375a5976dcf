// Takes a ring through many steps at a time, for as long as none of them can blow up.
part proofs/leaps

import parallel
import ./fade { cancels_cleanly }
import ./pieces { Piece, Plan }
import ./sliding { after_slides, agree, around, stays_bounded }
import ./stencil { Stencil }
import ./strands { can_leap, lanes }
import ./swell { is_within }
import ./textbook { after_steps, is_bounded, is_calm_run, is_ordinary, wrapped }

// A shorter leap wouldn't repay cutting the ring into strands.
const shortest_leap = 8

// Takes up to `steps` steps, and returns how many. It stops early if a blow-up may be near.
pub fn advance(stencil: Stencil, edit values: [F64], steps: Size) -> Size {
  require values.size >= strands.fewest_cells
  claim result <= steps

  // It gives the textbook's numbers, and never passes over a blow-up.
  claim if cancels_cleanly(stencil.taps) and is_ordinary(old values) {
    is_calm_run(old values, stencil.weights, result, values) and is_ordinary(values)
  }

  spec start = values
  spec is_sound = cancels_cleanly(stencil.taps) and is_ordinary(start)
  var taken: Size = 0, turn = 0, peak = peak_of(values)
  while taken < steps {
    // The slides so far have left the ring turned by this much.
    invariant taken <= steps and turn == wrapped(stencil.offset * taken, values.size)

    // Apart from that, it holds the textbook's values, and the next leap is chosen by a true peak.
    invariant if is_sound {
      has_slid(start, stencil.taps, taken, values) and is_within(values, peak)
    }

    longest = stencil.swells.safe_steps(peak)
    if longest < shortest_leap { break }
    count = min(longest, steps - taken)
    spec before = values
    spec peak_before = peak
    peak = leap(stencil, edit values, count, proof_only(peak))
    proof if is_sound {
      one_more_leap(start, stencil, taken, before, peak_before, count)
    }

    taken += count
    turn = (turn + stencil.offset * count).floor_mod(values.size)
  }

  proof if is_sound { turning_back(start, stencil, taken, values, turn) }
  values.rotate_left(turn)
  taken
}

// Takes the stencil's steps a piece at a time, and returns the new peak. Idle cores join in.
fn leap(stencil: Stencil, edit values: [F64], steps: Size, peak: ProofOnly<F64>) -> F64 {
  claim if is_safe(stencil, old values, peak, steps) {
    identical(values, after_slides(old values, stencil.taps, steps)) and is_within(values, result)
  }

  spec start = values
  sight = max(steps * (stencil.taps.size - 1), strands.fewest_cells)
  plan = pieces.plan(values, sight)
  peaks = leap_pieces(stencil, plan, edit values, steps)
  highest = peak_of(peaks)
  proof if is_safe(stencil, start, peak, steps) {
    all_pieces(stencil, start, peak, steps, sight, plan, values, peaks, highest, plan.pieces.size)
  }

  highest
}

inline fn leap_pieces(stencil: Stencil, plan: Plan, edit values: [F64], steps: Size) -> List<F64> {
  proved require plan.bounds.size == plan.pieces.size + 1
  claim are_leapt(stencil, plan, old values, steps, values, result)

  parallel.map_parts(edit values, plan.bounds, (at, edit own) => {
    leap_piece(stencil, plan.pieces[at], edit own, steps)
  })
}

// Takes the steps on one piece's own cells, and returns their new peak.
fn leap_piece(stencil: Stencil, piece: Piece, edit own: [F64], steps: Size) -> F64 {
  claim is_leapt(stencil, piece, old own, steps, own, result)

  match piece {
    :level => {
      level = stencil.level_after(own[0], steps)
      if level.bits() != own[0].bits() { own.fill(level) }
      level.abs()
    }
    :busy(beyond) => {
      strands.advance(stencil, edit own, beyond, steps)
      peak_of(own)
    }
  }
}

// Returns how far from zero the furthest value is. It passes over a NaN.
simd fn peak_of(values: [F64]) -> F64 {
  claim is_peak(result, values)

  var peaks = [0.0; 4 * lanes], at: Size = 0
  while at + peaks.size <= values.size {
    invariant at <= values.size and at % peaks.size == 0 and every peak in peaks { peak >= 0.0 }
    invariant every done in 0..at { not (values[done].abs() > peaks[done % peaks.size]) }

    raise(edit peaks, values[at..at + peaks.size])
    at += peaks.size
  }

  var peak = 0.0
  for lane, size in peaks {
    invariant peak >= 0.0 and every done in 0..lane { peaks[done] <= peak }

    peak = if size > peak { size } else { peak }
  }

  for cell in at..values.size {
    peak = if values[cell].abs() > peak { values[cell].abs() } else { peak }
  }

  peak
}

inline fn raise(edit peaks: [F64; 4 * lanes], values: [F64]) {
  require values.size == peaks.size
  claim every lane, peak in peaks {
    identical(
      peak,
      if values[lane].abs() > (old peaks)[lane] { values[lane].abs() } else { (old peaks)[lane] },
    )
  }

  for lane in 0..peaks.size {
    size = values[lane].abs()
    peaks[lane] = if size > peaks[lane] { size } else { peaks[lane] }
  }
}
