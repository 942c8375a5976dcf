// How far a scheme's steps can take any value from zero.
//
// Any values are a sum of spikes, so they can't swell by more than the total size of what one spike
// becomes. For a stable scheme that stays near 1, even if some weights are negative. The spike is
// followed in whole numbers of small units, so that the proof can add up every rounding error.
part proofs/swell

import ./sliding { after_slides, around, partial_sum, slid, stays_bounded }
import ./textbook { is_bounded, settled }

// A leap is a run of steps with no test for a blow-up between them. After one, a cell depends on at
// most this many others.
pub const horizon = 384

const one = 1 << 28

// With a larger tap, or a larger swell, a scheme is too near to blowing up for a leap to pay.
const largest_tap = 2.0
const largest_swell = 16 * one

// The blow-up limit, less room for all of a leap's rounding errors.
const highest = 998 * one / 100

// `most[n]` is the most that n steps or fewer can multiply the peak by, in units.
pub type Swells { taps: ProofOnly<List<F64>>, most: List<Int> }
  claim @most.size > 0 and (@most.size == 1 or is_modest(@taps))
  claim every steps, most in @most { is_swell(@taps, steps, most) }

// The taps are few enough, and small enough, for the proof's bounds on rounding.
pub spec fn is_modest(taps: [F64]) -> Bool {
  1 <= taps.size <= 5 and every tap in taps { tap.abs() <= largest_tap }
}

pub spec fn is_within(values: [F64], peak: F64) -> Bool {
  every value in values { value.abs() <= peak }
}

pub spec fn Swells.are_for(self, taps: [F64]) -> Bool { identical(@taps, taps) }

pub fn Swells.of(taps: [F64]) -> Swells {
  require 1 <= taps.size <= 5
  claim result.are_for(taps)

  var most: List<Int> = [one]
  if taps.all(tap => tap.abs() <= largest_tap) {
    shares = taps.map(tap => Int(tap * F64(one)))
    prove shares == all_in_units(taps)
    var spike: List<Int> = [one]
    for step in 0..horizon / max(taps.size - 1, 1) {
      invariant spike == spike_after(taps, step) and most.size == step + 1
      invariant every steps, swell in most { is_swell(taps, steps, swell) }

      spike = spread(spike, shares)
      swell = max(most[step], spike.sum(part => part.abs()))
      if swell > largest_swell { break }
      proof one_more_swell(taps, step, most[step], swell)
      most.push(swell)
    }
  }

  Swells { taps: proof_only(taps), most }
}

// Returns how much of each cell reaches a later one, after one more step than `spike` is for.
fn spread(spike: [Int], shares: [Int]) -> List<Int> {
  require shares.size > 0
  claim result == spread_out(spike, shares)

  List.filled_by(spike.size + shares.size - 1, cell => {
    var sum = 0
    for tap, share in shares {
      invariant sum == arriving(spike, shares, cell, tap)

      sum += share * (spike.get(cell - tap) else 0)
    }

    sum / one
  })
}

// Returns how many steps are sure not to blow up, if no value is further from zero than `peak`.
pub fn Swells.safe_steps(self, peak: F64) -> Size {
  claim every steps in 1..result + 1 { @allow(peak, steps) }

  if not (0.0 <= peak <= 10.0) { return 0 }
  allowed = highest * one / (Int(peak * F64(one)) + slack)
  longest = max(@most.partition_point(swell => swell <= allowed) - 1, 0)
  prove if longest > 0 { @keep_within(peak, longest) }
  longest
}

// Converting two values to units can't change their order by more than this.
const slack = 4

pub spec fn Swells.allow(self, peak: F64, steps: Int) -> Bool {
  0.0 <= peak <= 10.0
    and steps > 0
    and any longest in steps..@most.size { @keep_within(peak, longest) }
}

spec fn Swells.keep_within(self, peak: F64, steps: Int) -> Bool {
  0 <= steps < @most.size and @most[steps] * (in_units(peak) + slack) <= highest * one
}

// The steps that are allowed don't blow up, whatever the values are.
pub proof fn no_blow_up(swells: Swells, taps: [F64], values: [F64], peak: F64, steps: Int) {
  require swells.are_for(taps), swells.allow(peak, steps), values.size > 0, is_within(values, peak)
  claim is_modest(taps) and stays_bounded(values, taps, steps)

  prove every longest in steps..swells.most.size {
    if swells.keep_within(peak, longest) { stays_bounded(values, taps, steps) }
  } by {
    bounded_so_far(taps, values, peak, longest, swells.most[longest], steps)
  }
}

pub proof fn sum_is_small(values: [F64], taps: [F64], cell: Int, count: Int) {
  require is_bounded(values), is_modest(taps), 0 <= count <= taps.size
  claim partial_sum(values, taps, cell, count).abs() <= 1000.0

  rounding_a_sum(values, taps, cell, count)
}
