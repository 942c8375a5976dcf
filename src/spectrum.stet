// What a scheme does to each wavelength: von Neumann's analysis.
//
// Any values on the ring are a sum of waves that fit it a whole number of times, from 0 (a constant
// level) to half of the cells (a zigzag). A step multiplies each wave by a complex number.
import math { tau }
import ./ring { Weights }

// A wave with a smaller gain than this is wiped out, so its phase may be only rounding.
const wiped_out_gain = 1e-9

// If a step should turn a wave by fewer radians than this, rounding in its phase hides the move.
const least_turn = 1e-11

// A speed that's within this share of the true one keeps pace, but for rounding.
const speed_rounding = 1e-9

// Rounding alone can lift a gain of exactly 1 by this much for each weight.
const gain_rounding = 1e-14

// One step multiplies a wave's height by `gain`, and adds `phase` radians to its phase.
pub data Response { gain: F64, phase: F64 }

// Returns the response of the wave that fits `waves` times round the ring.
// It's inline so that a caller who only wants the gain doesn't pay for the phase.
pub inline fn response(weights: Weights, cells: Size, waves: Size) -> Response {
  angle = tau * F64(waves) / F64(cells)
  (cos, sin) = (angle.cos(), angle.sin())

  // Horner's rule. Dividing by the largest weight keeps huge ones from overflowing into a NaN.
  var scale = 1.0, real = 0.0, imaginary = 0.0
  for weight in weights { scale = max(scale, weight.abs()) }
  for weight in reverse weights {
    (real, imaginary) =
      (real * cos - imaginary * sin + weight / scale, real * sin + imaginary * cos)
  }

  Response {
    gain: scale * real.hypot(imaginary),
    phase: imaginary.atan2(real) - angle * F64(ring.reach(weights)),
  }
}

// Returns a wave's speed as a share of the true one. Returns none if it can't be told: for a
// constant level, for a zigzag, which has no direction, for a wave that one step wipes out, and for
// a move so small that rounding hides it.
pub fn speed(weights: Weights, cells: Size, waves: Size, time_step: F64) -> F64? {
  // A leftward wave has its mirror image's speed, even if its phase is just between two turns.
  if time_step < 0.0 { return speed(weights.reversed(), cells, waves, -time_step) }

  Response { gain, phase } = response(weights, cells, waves)
  if waves == 0 or 2 * waves == cells or gain < wiped_out_gain { return none }
  angle = tau * F64(waves) / F64(cells)
  true_turn = time_step * angle
  if true_turn < least_turn { return none }

  // A phase is only known up to whole turns, so this takes the one nearest to the scheme's pace.
  turns = ((phase + pace(weights) * angle) / tau).round()
  (tau * turns - phase) / true_turn
}

// Whether a wave can't end `cells_behind`, because none of its wavelengths is slow enough. If
// that's negative, it's because none is fast enough.
pub fn speeds_rule_out(weights: Weights, cells: Size, time_step: F64, cells_behind: F64) -> Bool {
  claim if cells_behind < 0.0 and is_never_fast(weights, cells, time_step) { result }
  claim if cells_behind > 0.0 and is_never_slow(weights, cells, time_step) { result }

  if not has_positive_sum(weights) { return false }

  var has_speed = false
  for waves in 0..cells / 2 + 1 {
    share = speed(weights, cells, waves, time_step) else continue
    explains_it = if cells_behind < 0.0 {
      share > 1.0 + speed_rounding
    } else {
      share < 1.0 - speed_rounding
    }

    if explains_it { return false }
    has_speed = true
  }

  has_speed
}

spec fn has_speeds(weights: Weights, cells: Size, time_step: F64) -> Bool {
  has_positive_sum(weights)
    and any waves in 0..=cells / 2 { speed(weights, cells, waves, time_step) is not none }
}

pub spec fn is_never_fast(weights: Weights, cells: Size, time_step: F64) -> Bool {
  has_speeds(weights, cells, time_step) and every waves in 0..=cells / 2 {
    not (speed(weights, cells, waves, time_step) is some(share) and share > 1.0)
  }
}

pub spec fn is_never_slow(weights: Weights, cells: Size, time_step: F64) -> Bool {
  has_speeds(weights, cells, time_step) and every waves in 0..=cells / 2 {
    not (speed(weights, cells, waves, time_step) is some(share) and share < 1.0)
  }
}

// The sum has to clear rounding, which makes 0.1 + 0.2 - 0.3 a little more than 0.
pub fn has_positive_sum(weights: Weights) -> Bool {
  math.sum(weights) > share_of_sizes(weights, F64.epsilon())
}

// Returns a share of the sum of the weights' sizes, even if that whole sum would overflow.
fn share_of_sizes(weights: Weights, share: F64) -> F64 {
  math.sum_of(weights, weight => share * weight.abs())
}

// Returns how many cells to the right one step moves the center of a spike's energy.
fn pace(weights: Weights) -> F64 {
  var largest = 0.0, energy = 0.0, moment = 0.0
  for weight in weights { largest = max(largest, weight.abs()) }
  for at, weight in weights {
    share = (weight / largest).powi(2)
    energy += share
    moment += share * F64(ring.reach(weights) - at)
  }

  moment / energy
}

// An unbroken range of growing waves, as numbers of waves round the ring. It includes both ends.
pub data Band { fewest: Size, most: Size }

// `fastest` is the number of waves that has the greatest gain, which is `gain`.
pub data Growth { bands: List<Band>, fastest: Size, gain: F64 }

// If the weights' sizes add up to 1 or less, no new value is larger than the old ones.
pub fn only_averages(weights: [F64]) -> Bool {
  var total = 0.0
  for weight in weights { total += weight.abs() }
  total <= 1.0
}

spec fn is_named(bands: [Band], waves: Int) -> Bool {
  any band in bands { band.fewest <= waves <= band.most }
}

// Rounding alone can lift a gain of exactly 1 by a little for each weight. The level's gain is the
// size of the weights' sum, which can be 1 however large they are, so its margin grows with them.
spec fn grows(weights: Weights, cells: Size, waves: Size) -> Bool {
  margin = 1e-14 * F64(weights.size)
  allowed = if waves == 0 { share_of_sizes(weights, margin) } else { margin }
  not (response(weights, cells, waves).gain <= 1.0 + allowed)
}

// Returns the waves that grow, or none if the scheme is stable on this ring.
pub fn growth(weights: Weights, cells: Size) -> Growth? {
  claim if only_averages(weights) { result is none }

  // The bands have each wave whose gain is too large, and no other.
  claim if not only_averages(weights) {
    every waves in 0..=cells / 2 {
      (result is some(found) and is_named(found.bands, waves)) == grows(weights, cells, waves)
    }
  }

  if only_averages(weights) { return none }

  margin = gain_rounding * F64(weights.size)
  level_margin = share_of_sizes(weights, margin)
  var found = Growth { bands: [], fastest: 0, gain: 1.0 }
  for waves in 0..cells / 2 + 1 {
    invariant every band in found.bands { band.fewest <= band.most < waves }
    invariant every done in 0..waves { is_named(found.bands, done) == grows(weights, cells, done) }

    gain = response(weights, cells, waves).gain
    threshold = 1.0 + (if waves == 0 { level_margin } else { margin })
    if gain <= threshold { continue }
    if gain > found.gain { (found.fastest, found.gain) = (waves, gain) }
    if edit found.bands.last() is some(band) and band.most + 1 == waves {
      band.most = waves
    } else {
      found.bands.push(Band { fewest: waves, most: waves })
    }
  }

  if found.bands.is_empty() { none } else { found }
}
