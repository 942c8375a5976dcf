// Runs the schemes on finer and finer rings, to see whether that cures their errors, and how fast.
import ./comparison
import ./diagnosis { Diagnosis }
import ./experiment { Setup }
import ./ranking { rank, ranked_error, rounding_error, score }
import ./schemes { Scheme, max_order }

// What became of every scheme on one ring. A scheme has the same place, `entrant`, in each trial.
pub data Trial { setup: Setup, diagnoses: List<Diagnosis> }

// The trials go from the coarsest ring to the finest.
pub data Study { trials: List<Trial> } where trials.size > 0

pub fn study(setups: [Setup], entrants: [Scheme]) -> Study {
  require setups.size > 0

  // Each trial is just what a plain run on its ring finds.
  claim result.trials.size == setups.size
  claim every ring, trial in result.trials {
    identical(trial.setup, setups[ring])
      and identical(trial.diagnoses, comparison.compare(setups[ring], entrants))
  }

  Study {
    trials: setups.map(setup => Trial { setup, diagnoses: comparison.compare(setup, entrants) }),
  }
}

pub fn Study.finest(self) -> read Trial { @trials[@trials.size - 1] }

pub spec fn Trial.has_rank(self, entrant: Size) -> Bool {
  entrant < @diagnoses.size and rank(@diagnoses[entrant], @diagnoses) is not none
}

spec fn Trial.counts(self, entrant: Size) -> Bool {
  @has_rank(entrant)
    and @diagnoses[entrant].outcome is :finished(found)
    and found.error > 1e-15 * F64(@setup.steps)
}

// Returns a run's error if the run counts: it has a rank, and its error is more than rounding.
pub fn Trial.counted_error(self, entrant: Size) -> F64? {
  require entrant < @diagnoses.size
  claim (result is not none) == @counts(entrant)
  claim if result is not none {
    @has_rank(entrant) and identical(result, ranked_error(@diagnoses[entrant]))
  }

  error = try score(@diagnoses[entrant])
  if error > rounding_error(@setup.steps) { error } else { none }
}

// Returns how many times a scheme's error halved from the ring before, if both runs count.
pub fn Study.order(self, ring: Size, entrant: Size) -> F64? {
  require ring < @trials.size
  claim (result is not none)
    == (ring > 0 and @trials[ring - 1].counts(entrant) and @trials[ring].counts(entrant))

  if ring == 0 { return none }
  coarser = try @trials[ring - 1].counted_error(entrant)
  finer = try @trials[ring].counted_error(entrant)
  (coarser / finer).log2()
}

// Whether finer and finer rings would take a scheme's error to zero. Only the last two do.
pub type Convergence = unstable | wrong_sum | wrong_speed | long_waves_grow | exact | order(Int)

pub fn Study.convergence(self, entrant: Size) -> Convergence {
  finest = @finest()
  entry = finest.diagnoses[entrant]
  if entry.growth is not none { return :unstable }
  time_step = finest.setup.time_step
  wrong_power = entry.scheme.first_wrong_power(time_step)
  if wrong_power == 0 { return :wrong_sum }
  if wrong_power == 1 { return :wrong_speed }

  // Such weights undo blurring, so every wave that's long enough grows, even if none fits this
  // ring.
  if wrong_power == 2 and entry.scheme.moment(2).sum < time_step.powi(2) { return :long_waves_grow }
  if @trials.all(trial => trial.diagnoses[entrant].verdict() is :exact) { return :exact }
  :order(if wrong_power is some(power) { power - 1 } else { max_order })
}

// Whether the finest ring shows an order that's well below the one that's `expected`.
pub fn Study.shows_lower_order(self, entrant: Size, expected: Int) -> Bool {
  @order(@trials.size - 1, entrant) is some(seen) and F64(expected) - seen > 0.2
}
