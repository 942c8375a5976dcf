// Runs schemes under the same conditions.
import parallel
import ./ring { Ring, Weights }
import ./schemes { Scheme }
import ./shapes { Cells, Shape, max_distance }
import ./tracker { Compass }

pub type TimeStep = F64 where it > 0.0 and it.is_finite(), "has to be a number above 0"

// All that the schemes have in common.
pub data Setup { shape: Shape, cells: Cells, time_step: TimeStep, steps: Size }
  where is_within_reach(time_step, steps)

pub fn is_within_reach(time_step: F64, steps: Int) -> Bool {
  time_step * F64(steps) <= max_distance
}

// Returns the whole number of steps that comes nearest to `laps` trips round the ring, and at least
// one. Returns none if there are too many to count.
pub fn steps_for_laps(laps: F64, cells: Cells, time_step: TimeStep) -> Size? {
  Size.of(max(try (laps * F64(cells) / time_step).round().to_int(), 1))
}

// Returns how many cells the true wave moves in `steps` steps.
pub fn Setup.distance(self, steps: Size) -> F64 { @time_step * F64(steps) }

pub fn Setup.exact(self, steps: Size) -> List<F64> { @shape.shifted(@cells, @distance(steps)) }

pub data Run {
  steps_taken: Size,
  blew_up: Bool,
  values: List<F64>,  // after the last step that was taken
  lag: F64?,          // how many cells it ended behind the exact shape, unless it lost its center
}

fn Setup.run(self, start: [F64], compass: Compass, weights: Weights) -> Run {
  var cells = Ring.new(start, weights), steps_taken: Size = 0, blew_up = false
  var position = compass.follow(start, @peak_after(0))
  between_looks = tracker.steps_between_looks(@cells, ring.reach(weights))
  while steps_taken < @steps and not blew_up {
    next_look = min(steps_taken + between_looks, @steps)
    while steps_taken < next_look and not blew_up {
      blew_up = not cells.step()
      steps_taken += 1
    }

    if position is some(earlier) { position = compass.follow(cells.values(), earlier) }
  }

  Run { steps_taken, blew_up, values: cells.values(), lag: @lag(compass, position, steps_taken) }
}

// Returns where the true wave's peak is, counting whole laps.
fn Setup.peak_after(self, steps: Size) -> F64 { F64(@cells / 2) + @distance(steps) }

// The exact shape's center is measured in the same way as the run's, since it can be a little off
// the peak when that's between two cells.
fn Setup.lag(self, compass: Compass, position: F64?, steps: Size) -> F64? {
  true_position = try compass.follow(@exact(steps), @peak_after(steps))
  true_position - (try position)
}

// Returns a run for each scheme, in order.
pub fn Setup.run_all(self, entrants: [Scheme]) -> List<Run> {
  start = @shape.start(@cells)
  compass = Compass(@cells)
  parallel.map(entrants, scheme => @run(start, compass, scheme.weights))
}
