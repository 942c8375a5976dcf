// The lemmas for a level stretch, which is modeled as a ring of one cell.
part of stencil

proof fn zero_stays(taps: [F64], count: Int) {
  require 0 <= count <= taps.size, taps.all(tap => tap.is_finite())
  claim partial_sum([0.0], taps, 0, count) == 0.0
  decreases count

  if count > 0 { zero_stays(taps, count - 1) }
}

proof fn stays_level(start: F64, level: F64, taps: [F64], from: Int, to: Int) {
  require 0 <= from <= to, identical(after_slides([start], taps, from), [level])
  require identical(slid([level], taps), [level])
  claim identical(after_slides([start], taps, to), [level])
  decreases to

  if from < to { stays_level(start, level, taps, from, to - 1) }
}
