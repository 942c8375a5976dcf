// The proof that pieces make up a leap, and that leaps make up a run.
part of leaps

spec fn is_peak(peak: F64, values: [F64]) -> Bool {
  peak >= 0.0 and every value in values { not (value.abs() > peak) }
}

// A leap of this many steps from these values is sure not to blow up.
spec fn is_safe(stencil: Stencil, values: [F64], peak: F64, steps: Int) -> Bool {
  values.size > 0
    and cancels_cleanly(stencil.taps)
    and is_ordinary(values)
    and is_within(values, peak)
    and stencil.swells.allow(peak, steps)
}

// `after` is what the piece's cells become as a ring by themselves, and `peak` is their peak.
spec fn is_leapt(
  stencil: Stencil,
  piece: Piece,
  own: [F64],
  steps: Int,
  after: [F64],
  peak: F64,
) -> Bool {
  opaque

  taps = stencil.taps
  after.size == own.size and match piece {
    :level => own.size > 0
      and if swell.is_modest(taps) and every value in own { identical(value, own[0]) } {
        level = after_slides([own[0]], taps, steps)[0]
        identical(peak, level.abs()) and every value in after { identical(value, level) }
      } else {
        true
      }
    :busy(beyond) => is_peak(peak, after)
      and if can_leap(own + beyond, taps, steps) and is_ordinary(own + beyond) {
        identical(after, after_slides(own + beyond, taps, steps)[..own.size])
      } else {
        true
      }
  }
}

spec fn are_leapt(
  stencil: Stencil,
  plan: Plan,
  values: [F64],
  steps: Int,
  after: [F64],
  peaks: [F64],
) -> Bool {
  after.size == values.size
    and plan.bounds.size == plan.pieces.size + 1
    and peaks.size == plan.pieces.size
    and every at in 0..plan.pieces.size {
      (start, end) = (plan.bounds[at], plan.bounds[at + 1])
      0 <= start <= end <= values.size
        and is_leapt(
          stencil,
          plan.pieces[at],
          values[start..end],
          steps,
          after[start..end],
          peaks[at],
        )
    }
}

proof fn level_piece(
  stencil: Stencil,
  values: [F64],
  peak: F64,
  steps: Int,
  sight: Int,
  start: Int,
  end: Int,
) {
  spec taps = stencil.taps
  spec level = around(values, start)

  require is_safe(stencil, values, peak, steps), sight >= steps * (taps.size - 1), start < end
  require Piece.level.fits(values, start, end, sight)

  claim every cell in start..end {
    identical(values[cell], level)
      and identical(after_slides(values, taps, steps)[cell], after_slides([level], taps, steps)[0])
  }

  sliding.slides_agree(values, start, [level], 0, end - start, taps, steps)
}

proof fn busy_piece(
  stencil: Stencil,
  values: [F64],
  peak: F64,
  steps: Int,
  sight: Int,
  start: Int,
  end: Int,
  piece: Piece,
  beyond: [F64],
) {
  spec taps = stencil.taps

  require is_safe(stencil, values, peak, steps), sight >= steps * (taps.size - 1), sight > 0
  require piece.fits(values, start, end, sight), piece is :busy(cells) and identical(cells, beyond)

  spec ring = values[start..end] + beyond
  claim can_leap(ring, taps, steps) and is_ordinary(ring)
  claim identical(
    after_slides(ring, taps, steps)[..end - start],
    after_slides(values, taps, steps)[start..end],
  )

  swell.no_blow_up(stencil.swells, taps, ring, peak, steps)
  if end - start < values.size {
    sliding.slides_agree(ring, 0, values, start, end - start, taps, steps)
    prove every cell in 0..end - start {
      identical(
        after_slides(ring, taps, steps)[cell],
        after_slides(values, taps, steps)[start + cell],
      )
    } by {
      sliding.around_the_ring(after_slides(ring, taps, steps), cell)
      sliding.around_the_ring(after_slides(values, taps, steps), start + cell)
    }
  }
}

// A piece's cells can't tell that the rest of the ring is missing.
proof fn one_piece(
  stencil: Stencil,
  values: [F64],
  peak: F64,
  steps: Int,
  sight: Int,
  start: Int,
  end: Int,
  piece: Piece,
  after: [F64],
  new_peak: F64,
) {
  spec goal = after_slides(values, stencil.taps, steps)

  require is_safe(stencil, values, peak, steps), sight >= steps * (stencil.taps.size - 1), sight > 0
  require piece.fits(values, start, end, sight),
    is_leapt(stencil, piece, values[start..end], steps, after, new_peak)

  claim identical(after, goal[start..end]) and is_within(after, new_peak)

  swell.no_blow_up(stencil.swells, stencil.taps, values, peak, steps)
  if piece is :busy(beyond) {
    busy_piece(stencil, values, peak, steps, sight, start, end, piece, beyond)
  } else {
    level_piece(stencil, values, peak, steps, sight, start, end)
  }
}

proof fn all_pieces(
  stencil: Stencil,
  values: [F64],
  peak: F64,
  steps: Int,
  sight: Int,
  plan: Plan,
  after: [F64],
  peaks: [F64],
  highest: F64,
  count: Int,
) {
  spec bounds = plan.bounds

  require is_safe(stencil, values, peak, steps), sight >= steps * (stencil.taps.size - 1), sight > 0
  require plan.covers(values, values.size, sight), after.size == values.size
  require 0 <= count <= plan.pieces.size, is_peak(highest, peaks)
  require are_leapt(stencil, plan, values, steps, after, peaks)

  claim 0 <= bounds[count] <= values.size and every cell in 0..bounds[count] {
    identical(after[cell], after_slides(values, stencil.taps, steps)[cell])
      and after[cell].abs() <= highest
  }

  decreases count

  if count > 0 {
    spec start = bounds[count - 1]
    spec end = bounds[count]
    all_pieces(stencil, values, peak, steps, sight, plan, after, peaks, highest, count - 1)
    one_piece(
      stencil,
      values,
      peak,
      steps,
      sight,
      start,
      end,
      plan.pieces[count - 1],
      after[start..end],
      peaks[count - 1],
    )
  }
}

spec fn has_slid(start: [F64], taps: [F64], steps: Int, values: [F64]) -> Bool {
  identical(values, after_slides(start, taps, steps))
    and stays_bounded(start, taps, steps)
    and is_ordinary(values)
}

proof fn one_more_leap(
  start: [F64],
  stencil: Stencil,
  done: Int,
  values: [F64],
  peak: F64,
  steps: Int,
) {
  spec taps = stencil.taps

  require done >= 0, has_slid(start, taps, done, values), is_safe(stencil, values, peak, steps)

  claim has_slid(start, taps, done + steps, after_slides(values, taps, steps))

  swell.no_blow_up(stencil.swells, taps, values, peak, steps)
  sliding.slides_settle(values, taps, steps)
}

proof fn turning_back(start: [F64], stencil: Stencil, steps: Int, values: [F64], turn: Int) {
  spec weights = stencil.weights

  require start.size > 0, steps >= 0, has_slid(start, stencil.taps, steps, values)
  require turn == wrapped(stencil.offset * steps, start.size)

  spec turned = values[turn..] + values[..turn]
  claim is_calm_run(start, weights, steps, turned) and is_ordinary(turned)

  prove every step in 1..steps + 1 { is_bounded(after_steps(start, weights, step)) } by {
    sliding.slides_are_steps(start, stencil.taps, stencil.offset, weights, step)
  }

  sliding.slides_are_steps(start, stencil.taps, stencil.offset, weights, steps)
  prove every cell in 0..start.size {
    identical(turned[cell], after_steps(start, weights, steps)[cell])
  } by {
    // The turn only matters up to whole laps.
    sliding.wrapping_first(values, stencil.offset * steps, cell)

    // A cell that's turned past the end comes round to the start.
    sliding.around_the_ring(values, turn + cell - start.size)
  }
}
