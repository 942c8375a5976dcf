// Runs schemes under the same conditions.
import ./fade { floats_have_gaps }
import ./leaps
import ./ordering
import ./ring { Ring, Weights }
import ./schemes { Scheme }
import ./shapes { Cells, Shape, max_distance }
import ./stencil { Stencil, is_lone }
import ./strands
import ./textbook { after_steps, is_bounded, is_calm_run, is_ordinary }
import ./tracker { Compass }

// The wave moves this many cells to the right in each step, so a negative one sends it left.
pub type TimeStep = F64 where it != 0.0 and it.is_finite(), "has to be a number other than 0"

// All that the schemes have in common.
pub data Setup { shape: Shape, cells: Cells, time_step: TimeStep, steps: Size }
  where is_within_reach(time_step, steps)

// The report says what one step does, so that has to be within reach even if none is taken.
pub fn is_within_reach(time_step: F64, steps: Int) -> Bool {
  time_step.abs() <= max_distance and time_step.abs() * F64(steps) <= max_distance
}

// Returns the whole number of steps that comes nearest to `laps` trips round the ring, and at least
// one. Returns none if there are too many to count.
pub fn steps_for_laps(laps: F64, cells: Cells, time_step: TimeStep) -> Size? {
  Size.of(max(try (laps * F64(cells) / time_step.abs()).round().to_int(), 1))
}

// Returns how many cells to the right the true wave moves in `steps` steps.
pub fn Setup.distance(self, steps: Size) -> F64 { @time_step * F64(steps) }

// Turns a number of cells to the right into a number along the way that the wave should go.
pub fn Setup.forward(self, rightward: F64) -> F64 {
  if @time_step < 0.0 { -rightward } else { rightward }
}

// A wave that has `reached` one place has further to go to its `goal`. Both count whole laps.
pub spec fn Setup.falls_short(self, reached: F64, goal: F64) -> Bool {
  (@time_step > 0.0 and reached < goal) or (@time_step < 0.0 and reached > goal)
}

pub fn Setup.exact(self, steps: Size) -> List<F64> { @shape.shifted(@cells, @distance(steps)) }

pub data Run {
  steps_taken: Size,
  blew_up: Bool,
  values: List<F64>,  // after the last step that was taken
  lag: F64?,          // how many cells it ended behind, unless it blew up or lost its center
}

// The run began at `start` and took all of its `steps`, or else stopped at the first that blew up.
pub spec fn Run.is_fair(self, start: [F64], weights: [F64], steps: Int) -> Bool {
  identical(@values, after_steps(start, weights, @steps_taken))
    and (if @blew_up { 1 <= @steps_taken <= steps } else { @steps_taken == steps })
    and @blew_up == (@steps_taken > 0 and not is_bounded(@values))
    and every step in 1..@steps_taken { is_bounded(after_steps(start, weights, step)) }
}

// The first two cases are proved outright. A leap that adds up several weights also needs a fact
// that's true of all floats, but which the prover doesn't know.
pub spec fn Setup.is_provable(self, weights: [F64]) -> Bool {
  @cells < 128 or is_lone(weights) or floats_have_gaps()
}

// The run took all of its steps, unless it blew up. This needs no fact about floats.
pub spec fn Run.is_complete(self, steps: Int) -> Bool {
  if @blew_up {
    1 <= @steps_taken <= steps and not is_bounded(@values)
  } else {
    @steps_taken == steps
  }
}

fn Setup.run(self, compass: Compass, destination: F64?, weights: Weights) -> Run {
  claim result.is_complete(@steps)
  claim if @is_provable(weights) { result.is_fair(@shape.start(@cells), weights, @steps) }

  between_looks = tracker.steps_between_looks(@cells, weights)
  var run = Run { steps_taken: 0, blew_up: false, values: @shape.start(@cells), lag: none }
  spec start = run.values
  var position = compass.follow(run.values, @peak_after(0))
  if @cells >= strands.fewest_cells and Stencil.of(weights) is some(stencil) {
    while run.steps_taken < @steps {
      invariant if @is_provable(weights) {
        is_calm_run(start, weights, run.steps_taken, run.values) and is_ordinary(run.values)
      }

      spec before = run.values
      taken = leaps.advance(stencil, edit run.values, min(between_looks, @steps - run.steps_taken))
      proof if @is_provable(weights) {
        textbook.runs_join(start, weights, run.steps_taken, before, taken, run.values)
      }

      run.steps_taken += taken
      if taken < between_looks { break }
      position = follow(compass, run.values, position)
    }
  }

  spec leapt = run
  if run.steps_taken < @steps {
    run.step_singly(weights, @steps, compass, edit position)
    proof if @is_provable(weights) { single_steps_finish(start, weights, @steps, leapt, run) }
  }

  if not run.blew_up {
    run.lag = @lag(destination, follow(compass, run.values, position))
  }

  run
}

proof fn single_steps_finish(start: [F64], weights: [F64], steps: Size, leapt: Run, run: Run) {
  require is_calm_run(start, weights, leapt.steps_taken, leapt.values), leapt.steps_taken < steps
  require leapt.steps_taken <= run.steps_taken

  spec singles = run.steps_taken - leapt.steps_taken

  require Run { ..run, steps_taken: singles }.is_fair(
    leapt.values,
    weights,
    steps - leapt.steps_taken,
  )

  claim run.is_fair(start, weights, steps)

  textbook.steps_add_up(start, weights, leapt.steps_taken, singles)
  prove every step in leapt.steps_taken + 1..run.steps_taken {
    is_bounded(after_steps(start, weights, step))
  } by {
    textbook.steps_add_up(start, weights, leapt.steps_taken, step - leapt.steps_taken)
  }
}

// Goes on to `last_step`, or to the first step that blows up.
fn Run.step_singly(
  edit self,
  weights: Weights,
  last_step: Size,
  compass: Compass,
  edit position: F64?,
) {
  require @steps_taken <= last_step, not @blew_up

  // The steps that it takes are a fair run by themselves.
  claim Run { ..self, steps_taken: @steps_taken - (old self).steps_taken }.is_fair(
    (old self).values,
    weights,
    last_step - (old self).steps_taken,
  )

  between_looks = tracker.steps_between_looks(@values.size, weights)
  var cells = Ring.new(@values, weights), taken: Size = 0
  var next_look: Int = between_looks - @steps_taken % between_looks
  while taken < last_step - @steps_taken and not @blew_up {
    // The ring holds the textbook's values.
    invariant identical(cells.values(), after_steps(@values, weights, taken))

    // The alarm is about the latest step.
    invariant @blew_up == (taken > 0 and not is_bounded(cells.values()))

    @blew_up = not cells.step()
    taken += 1
    if taken == next_look {
      position = follow(compass, cells.values(), position)
      next_look += between_looks
    }
  }

  @steps_taken += taken
  @values.copy_from(cells.values())
}

// A wave that has once lost its center can't be found again, since its laps weren't counted.
fn follow(compass: Compass, values: [F64], position: F64?) -> F64? {
  compass.follow(values, try position)
}

// Returns where the true wave's peak is, counting whole laps.
fn Setup.peak_after(self, steps: Size) -> F64 { F64(@cells / 2) + @distance(steps) }

fn Setup.lag(self, destination: F64?, position: F64?) -> F64? {
  claim if destination is some(goal) and position is some(reached) and @falls_short(reached, goal) {
    result is some(behind) and behind >= 0.0
  }

  @forward((try destination) - (try position))
}

// Returns a run for each scheme, in order.
pub fn Setup.run_all(self, entrants: [Scheme]) -> List<Run> {
  claim result.size == entrants.size
  claim every run in result { run.is_complete(@steps) }
  claim every at, run in result {
    if @is_provable(entrants[at].weights) {
      run.is_fair(@shape.start(@cells), entrants[at].weights, @steps)
    }
  }

  // The exact shape's center is measured in the same way as a run's, since it can be a little off
  // the peak when that's between two cells.
  compass = Compass(@cells)
  destination = compass.follow(@exact(@steps), @peak_after(@steps))

  // The schemes with the most weights go first, so that the cores finish at about the same time.
  costs = entrants.map(scheme => scheme.weights.count(weight => weight != 0.0))
  order = ordering.sorted_places(costs.map(cost => -cost))
  ordering.map_in(order, at => @run(compass, destination, entrants[at].weights))
}
