import random
import ./ring { Ring }
import ./samples { HundredthsTo300 }
import ./schemes { Classic }

type TinyRing = Int where 8 <= it <= 40
type SmallReach = Int where 0 <= it <= 3

// Takes a real step with one wave, and returns by how much its height changed. A sine and a cosine
// go side by side, so that the height can be read at any cell.
fn measured_gain(weights: Weights, cells: Size, waves: Size) -> F64 {
  angles = List.filled_by(cells, cell => tau * F64(waves * cell) / F64(cells))
  var cosine = Ring.new(angles.map(angle => angle.cos()), weights)
  var sine = Ring.new(angles.map(angle => angle.sin()), weights)
  _ = cosine.step()
  _ = sine.step()
  cosine.values()[3].hypot(sine.values()[3])
}

test "the waves that are said to grow are those that do" (
  cells: TinyRing,
  sides: SmallReach,
  seed: u32,
) {
  var rng = random.new(seed)
  weights = List.filled_by(2 * sides + 1, _ => (3.0 * rng.float() - 1.5) / F64(sides + 1))
  found = growth(weights, cells)
  for waves in 0..=cells / 2 {
    gain = measured_gain(weights, cells, waves)
    expect response(weights, cells, waves).gain.is_near(gain, 1e-12)
    is_named = found is some(some_growth)
      and some_growth.bands.any(band => band.fewest <= waves <= band.most)
    expect is_named == (gain > 1.0)
    if found is some(worst) {
      expect gain <= measured_gain(weights, cells, worst.fastest) + 1e-12
    }
  }
}

test "the classic schemes are stable up to their textbook limits" (
  classic: Classic,
  n: HundredthsTo300,
) {
  direction = each(1.0, -1.0)
  for c in [F64(n) / 100.0, 1.0, 1.000001, 2.0, 2.000001] {
    weights = classic.weights(direction * c)
    expect (growth(weights, 64) is none) == (c <= (classic.stable_up_to else 0.0))
  }
}

test "centered differences grow fastest at four cells, but spare the level and the zigzag" {
  found = growth(Classic.centered.weights(0.75), 64) else panic("it's unstable")
  expect found.bands == [Band { fewest: 1, most: 31 }]
  expect found.fastest == 16
  expect found.gain.is_near(1.25, 1e-12)
}

test "separate bands are kept apart" {
  expect growth([0.6, 0.0, 0.6], 64)?.bands
    == [Band { fewest: 0, most: 5 }, Band { fewest: 27, most: 32 }]
}

test "a wide shift is stable, and huge weights aren't" {
  expect growth(List.filled_by(1001, tap => if tap == 1000 { 1.0 } else { 0.0 }), 1001) is none
  expect growth([1e308, 1e308, 1e308, 1e308, 1e308], 8)?.gain == F64.infinity()
}

fn level_grows(weights: Weights) -> Bool {
  growth(weights, 8) is some(found) and found.bands[0].fewest == 0
}

// Three weights whose sizes add up to 2,001 have a margin of 6.003e-11.
test level_grows {
  [1000.0, 1.0 + 5.9e-11, -1000.0]  => false
  [1000.0, 1.0 + 6.1e-11, -1000.0]  => true
  [1000.0, -1.0 - 5.9e-11, -1000.0] => false
  [1000.0, -1.0 - 6.1e-11, -1000.0] => true
  [1e308, 1e308, -1e308]            => true
  [1e308, 1.0, -1e308]              => false
}

test "a wavelength's margin doesn't grow with the weights" {
  expect growth([1000.0, 1.0 + 5.9e-11, -1000.0], 8)?.bands == [Band { fewest: 1, most: 4 }]
}

test "speeds match the textbook's" {
  // At four cells, Lax-Wendroff multiplies a wave by 1 - c^2 - ic.
  expected = (0.5).atan2(0.75) / (0.5 * tau / 4.0)
  expect speed(Classic.lax_wendroff.weights(0.5), 64, 16, 0.5) is some(x)
    and x.is_near(expected, 1e-12)
  expect speed(Classic.upwind.weights(0.5), 64, each(1..32), 0.5) is some(y)
    and y.is_near(1.0, 1e-9)
  expect speed(Classic.upwind.weights(0.8), 64, each(0, 32), 0.8) is none
}

// Follows the phase up from the longest wave in small stages, as a textbook's curve does, and
// returns how many cells a step moves the wave.
fn followed_move(weights: Weights, cells: Size, waves: Size) -> F64 {
  var phase = 0.0
  for stage in 1..=20 * waves {
    next = response(weights, 20 * cells, stage).phase
    phase = next + tau * ((phase - next) / tau).round()
  }

  -phase / tau * F64(cells) / F64(waves)
}

test "each wave's speed is on the textbook's curve, whatever the true speed is" (
  classic: Classic,
  cells: TinyRing,
  own: HundredthsTo300,
  truth: HundredthsTo300,
) {
  forward = classic.weights(F64(own) / 100.0)
  weights = each(forward, forward.reversed())
  time_step = each(1.0, -1.0) * F64(truth) / 50.0
  for waves in 1..(cells + 1) / 2 {
    expect speed(weights, cells, waves, time_step) is some(share)
      and (share * time_step).is_near(followed_move(weights, cells, waves), 1e-9)
  }
}

test "a wave that stands still, or goes backward, isn't said to outrun the true one" {
  expect speed([1.0], 64, 16, 3.0) is some(still) and still.is_near(0.0, 1e-12)
  expect speed([0.0, 0.0, 1.0], 64, 16, 1.0) is some(backward) and backward.is_near(-1.0, 1e-12)
}

expect speed(Classic.upwind.weights(1e-17), 64, 4, 1e-17) is none
expect speed(Classic.upwind.weights(-1e-17), 64, 4, -1e-17) is none

test "a wave that's only turned upside down gets the same speed in either direction" {
  expect speed([-1.0], 64, 16, -0.5) == speed([-1.0], 64, 16, 0.5)
}

test "a side is ruled out unless some wavelength is out of pace that way by over a billionth" {
  (direction, behind) = (each(1.0, -1.0), each(1.0, -1.0))
  shortfall = each(-0.1, 0.0, 0.9e-9, 1.1e-9, 0.1)
  time_step = direction / (1.0 - behind * shortfall)
  expect speeds_rule_out(Classic.upwind.weights(direction), 64, time_step, behind)
    == (shortfall < 1e-9)
}

test "one fast wavelength is enough, even if it's the shortest" {
  weights = Classic.lax_wendroff.weights(0.73)
  expect speed(weights, 64, each(1..31), 0.73) is some(share) and share < 1.0
  expect not speeds_rule_out(weights, 64, 0.73, -1.0)
}

test "nothing is ruled out if no wavelength has a speed, or the weights add up to 0 or less" {
  expect speeds_rule_out([0.1, 0.2, -0.299999999999], 64, 0.01, 1.0)

  behind = each(1.0, -1.0)
  expect not speeds_rule_out([0.1, 0.2, -0.3], 64, 0.01, behind)
  expect not speeds_rule_out([0.1, 0.2, -0.4], 64, 0.01, behind)
  expect not speeds_rule_out([1e-10], 64, 0.01, behind)
}

test "weights that only average have no gain above 1, so they needn't be examined" (seed: u32) {
  var rng = random.new(seed)
  parts = List.filled_by(1 + 2 * rng.below(4), _ => rng.float() - 0.3)
  weights = parts.map(part => part / math.sum_of(parts, other => other.abs()))
  expect not only_averages(weights.map(weight => 1.000001 * weight))
  if only_averages(weights) {
    for waves in 0..=12 { expect response(weights, 24, waves).gain <= 1.0 + 1e-14 }
  }
}
