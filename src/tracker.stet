// Follows a wave round the ring, to say how far it has really travelled.
//
// The wave's position is the center of its energy. Looking only at the end wouldn't do: after one
// lap, a wave that never moved is just where it should be.
import math { tau }
import parallel
import ./ring { Weights }

// If the energy is spread more evenly than this, the wave has no center. It's 1 when all of it is
// in one cell, and 0 when it's the same all round.
const least_concentration = 0.05

// The direction of each cell from the middle of the ring.
pub type Compass { east: List<F64>, north: List<F64> }

pub fn Compass.new(cells: Size) -> Compass {
  Compass {
    east: parallel.filled_by(cells, cell => (tau * F64(cell) / F64(cells)).cos()),
    north: parallel.filled_by(cells, cell => (tau * F64(cell) / F64(cells)).sin()),
  }
}

// Returns the wave's position in cells, give or take whole laps, or none if it has no center.
pub simd fn Compass.center(self, values: [F64]) -> F64? {
  east = math.sum_of_pairs(values, @east, (value, share) => value * value * share)
  north = math.sum_of_pairs(values, @north, (value, share) => value * value * share)
  if not (east.hypot(north) > least_concentration * math.dot(values, values)) { return none }
  north.atan2(east) / tau * F64(values.size)
}

// Takes a position on the ring that's only known up to whole laps, and returns the one that's
// nearest to `earlier`. Returns none if the wave has no center.
pub fn Compass.follow(self, values: [F64], earlier: F64) -> F64? {
  center = try @center(values)
  lap = F64(values.size)
  center + lap * ((earlier - center) / lap).round()
}

// Returns how many steps may pass between looks: enough for about a quarter of a lap, or else one.
pub fn steps_between_looks(cells: Size, weights: Weights) -> Size {
  (F64(cells) / (4.0 * top_speed(weights))).to_int_clamped(1, max(cells, 1))
}

// Returns about the most cells that a step can move a wave. That can be more than the weights
// reach, as with `2.5, -1.5, 0`, which carries a slope on for 2.5 cells.
fn top_speed(weights: Weights) -> F64 {
  reach = ring.reach(weights)
  var pull = 0.0
  for at, weight in weights { pull += (F64(at - reach) * weight).abs() }

  // The same pull moves a fading wave further. One that keeps under a tenth of its height in a step
  // is too faint to be judged.
  kept = math.sum(weights).abs().clamp(0.1, 1.0)
  max(F64(max(reach, 1)), pull / kept)
}
