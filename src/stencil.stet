// What can be known about a scheme's steps before they're taken: which weights matter, and for how
// long no value can blow up or become negligible.
part proofs/stencil

import ./fade
import ./ring { Weights, negligible }
import ./sliding { after_slides, is_trimmed, partial_sum, slid }
import ./swell { Swells }
import ./textbook { settled }

// The arrangements of weights that have vector code of their own.
pub type Pattern =
  | one
  | two
  | two_apart  // with a zero between them, as in Lax-Friedrichs
  | three
  | four
  | four_like_ends  // The first equals the last, as in Fromm's scheme, so they share a product.
  | five

pub spec fn Pattern.fits(self, taps: [F64]) -> Bool {
  match self {
    :one => taps.size == 1
    :two => taps.size == 2
    :two_apart => taps.size == 3 and taps[1] == 0.0
    :three => taps.size == 3
    :four => taps.size == 4
    :four_like_ends => taps.size == 4 and taps[0] == taps[3]
    :five => taps.size == 5
  }
}

// A scheme's weights without the zeros at their ends. Its step gives a cell the sum that starts at
// that cell, and so leaves the ring turned by `offset` cells to the right of the scheme's own step.
pub type Stencil {
  pub readonly weights: ProofOnly<List<F64>>,
  pub readonly taps: List<F64>,
  pub readonly pattern: Pattern,
  pub readonly offset: Int,
  pub readonly least_tap: F64,
  pub readonly swells: Swells,
}
  claim is_trimmed(@taps, @offset, @weights)
  claim @pattern.fits(@taps) and @swells.are_for(@taps)
  claim fade.has_floor(@taps, @least_tap) and @least_tap <= 1.0

// At most one weight isn't zero.
pub spec fn is_lone(weights: [F64]) -> Bool {
  every later in 0..weights.size {
    every earlier in 0..later { weights[earlier] == 0.0 or weights[later] == 0.0 }
  }
}

// Returns none if the weights have no pattern.
pub fn Stencil.of(weights: Weights) -> Stencil? {
  claim if result is some(found) {
    identical(found.weights, weights) and (found.taps.size == 1 or not is_lone(weights))
  }

  first = try weights.find_where(weight => weight != 0.0)
  last = try weights.find_last_where(weight => weight != 0.0)
  taps = weights[first..last + 1]
  pattern = try pattern_of(taps)
  offset = first - ring.reach(weights)
  Stencil {
    weights: proof_only(weights),
    taps,
    pattern,
    offset,
    least_tap: fade.least_tap(taps),
    swells: Swells.of(taps),
  }
}

fn pattern_of(taps: [F64]) -> Pattern? {
  match taps.size {
    1 => :one
    2 => :two
    3 => if taps[1] == 0.0 { :two_apart } else { :three }
    4 => if taps[0] == taps[3] { :four_like_ends } else { :four }
    5 => :five
    else => none
  }
}

// Returns what becomes of a cell whose neighbors all equal it, as far as the steps can see.
pub fn Stencil.level_after(self, start: F64, steps: Size) -> F64 {
  claim if @taps.all(tap => tap.is_finite()) {
    identical(after_slides([start], @taps, steps), [result])
  }

  var level = start
  for step in 0..steps {
    invariant identical(after_slides([start], @taps, step), [level])

    sum = level_sum(@taps, level)
    if sum.abs() < negligible {
      proof if @taps.all(tap => tap.is_finite()) {
        zero_stays(@taps, @taps.size)
        stays_level(start, 0.0, @taps, step + 1, steps)
      }

      return 0.0
    }

    if sum == level {
      proof stays_level(start, level, @taps, step, steps)
      break
    }

    level = sum
  }

  level
}

fn level_sum(taps: [F64], level: F64) -> F64 {
  claim identical(slid([level], taps), [settled(result)])

  var sum = 0.0
  for at, tap in taps {
    invariant identical(sum, partial_sum([level], taps, 0, at))

    sum += tap * level
  }

  sum
}
