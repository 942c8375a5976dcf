// Runs schemes under the same conditions.
import parallel
import ./ring { Ring, Weights }
import ./schemes { Scheme }
import ./shapes { Cells, Shape, max_distance }

pub type TimeStep = F64 where it > 0.0 and it.is_finite(), "has to be a number above 0"

// All that the schemes have in common.
pub data Setup { shape: Shape, cells: Cells, time_step: TimeStep, steps: Size }
  where is_within_reach(time_step, steps)

pub fn is_within_reach(time_step: F64, steps: Int) -> Bool {
  time_step * F64(steps) <= max_distance
}

// Returns the whole number of steps that comes nearest to `laps` trips round the ring, and at least
// one. Returns none if there are too many to count.
pub fn steps_for_laps(laps: F64, cells: Cells, time_step: TimeStep) -> Size? {
  Size.of(max(try (laps * F64(cells) / time_step).round().to_int(), 1))
}

// Returns how many cells the true wave moves in `steps` steps.
pub fn Setup.distance(self, steps: Size) -> F64 { @time_step * F64(steps) }

pub fn Setup.exact(self, steps: Size) -> List<F64> { @shape.shifted(@cells, @distance(steps)) }

// `values` are the cells after the last step that was taken.
pub data Run { steps_taken: Size, blew_up: Bool, values: List<F64> }

fn run(start: [F64], weights: Weights, steps: Size) -> Run {
  var cells = Ring.new(start, weights), steps_taken: Size = 0, blew_up = false
  while steps_taken < steps and not blew_up {
    blew_up = not cells.step()
    steps_taken += 1
  }

  Run { steps_taken, blew_up, values: cells.values() }
}

// Returns a run for each scheme, in order.
pub fn Setup.run_all(self, entrants: [Scheme]) -> List<Run> {
  start = @shape.start(@cells)
  parallel.map(entrants, scheme => run(start, scheme.weights, @steps))
}
