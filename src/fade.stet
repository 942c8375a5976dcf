// How quickly a scheme's steps can bring a value near to zero.
//
// While no sum can be negligible, the vector code doesn't have to settle its sums. A sum that
// cancels is either zero or at least the last bit of its terms, which limits how small it can be.
part proofs/fade

import ./ring { negligible }
import ./sliding { after_slides, around, partial_sum, slid, stays_bounded }
import ./swell { is_modest }
import ./textbook { is_bounded, settled }

// A float's last bit is more than this share of it.
const last_bit = F64.epsilon() / 4.0

// This is true of all IEEE floats, but the prover doesn't know how far apart they are, and a
// program can't add an axiom. So the claims that need it have it as their condition, and fade.tests
// tries it at every exponent.
pub spec fn floats_have_gaps() -> Bool {
  opaque

  every a: F64 {
    every b: F64 { keeps_a_bit(a, b) }
  }
}

// Two floats can't cancel to less than the last bit of one of them, unless they cancel to zero.
fn keeps_a_bit(a: F64, b: F64) -> Bool {
  not (a.abs() <= 1000.0 and b.abs() <= 1000.0)
    or a + b == 0.0
    or (a + b).abs() >= b.abs() * last_bit
}

// A single tap adds nothing up, so it doesn't need that condition.
pub spec fn cancels_cleanly(taps: [F64]) -> Bool { taps.size == 1 or floats_have_gaps() }

// No value lies between zero and `floor`, on either side.
pub spec fn has_floor(values: [F64], floor: F64) -> Bool {
  0.0 <= floor <= 10.0 and every value in values { value == 0.0 or not (value.abs() < floor) }
}

// No sum of the next slide is changed by settling it, apart from the sign of a zero.
pub spec fn needs_no_settling(values: [F64], taps: [F64]) -> Bool {
  opaque

  every cell in 0..values.size {
    settled(partial_sum(values, taps, cell, taps.size))
      == partial_sum(values, taps, cell, taps.size)
  }
}

pub spec fn need_no_settling(start: [F64], taps: [F64], steps: Int) -> Bool {
  every step in 0..steps { needs_no_settling(after_slides(start, taps, step), taps) }
}

// Returns the size of the least tap that isn't zero, or 1 if that's less.
pub fn least_tap(taps: [F64]) -> F64 {
  claim has_floor(taps, result) and result <= 1.0

  var least = 1.0
  for tap in taps {
    if tap != 0.0 and tap.abs() < least { least = tap.abs() }
  }

  least
}

// Takes a floor under the sizes of some values, and returns one for those of `steps` steps later.
pub inline fn floor_after<steps>(floor: F64, least_tap: F64) -> F64 {
  claim identical(result, faded(floor, least_tap, steps))

  var lower = floor
  for step in 0..steps {
    invariant identical(lower, faded(floor, least_tap, step))

    lower = least_tap * lower * last_bit
  }

  lower
}

pub spec fn faded(floor: F64, least_tap: F64, steps: Int) -> F64 {
  decreases steps

  if steps <= 0 { floor } else { least_tap * faded(floor, least_tap, steps - 1) * last_bit }
}

// While the floor isn't negligible, nothing has to be settled.
pub proof fn floor_holds(start: [F64], taps: [F64], least_tap: F64, floor: F64, steps: Int) {
  require is_modest(taps), cancels_cleanly(taps), has_floor(taps, least_tap), least_tap <= 1.0
  require start.size > 0, steps >= 0, stays_bounded(start, taps, steps), has_floor(start, floor)
  claim has_floor(after_slides(start, taps, steps), faded(floor, least_tap, steps))
  claim if not (faded(floor, least_tap, steps) < negligible) {
    need_no_settling(start, taps, steps)
  }

  decreases steps

  if steps > 0 {
    floor_holds(start, taps, least_tap, floor, steps - 1)
    floor_only_sinks(faded(floor, least_tap, steps - 1), least_tap)
    one_slide_fades(
      after_slides(start, taps, steps - 1),
      taps,
      least_tap,
      faded(floor, least_tap, steps - 1),
    )
  }
}

pub proof fn unsettled_slide(values: [F64], taps: [F64], cell: Int) {
  require values.size > 0, needs_no_settling(values, taps)
  claim around(slid(values, taps), cell) == partial_sum(values, taps, cell, taps.size)

  sliding.one_slide(values, taps, cell)
}
