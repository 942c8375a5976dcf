// Judges each run, and ranks those that can be trusted.
import parallel
import ./exactness { direction_of, is_upwind_at_one, takes_from_behind }
import ./experiment { Run, Setup }
import ./findings { Fault, Findings, Truth, accurate_error, examine, leaves_range }
import ./measures { energy }
import ./placement { drifts_half_a_lap }
import ./ranking { rank }
import ./schemes { Scheme }
import ./spectrum { Growth }

// A run that blew up isn't measured, so it has no error to be ranked by.
pub type Outcome = blew_up | finished(Findings)

pub type Verdict =
  | blew_up
  | unstable
  | lost
  | exact
  | accurate
  | faulty(List<Fault>)
  | distorted  // The error is large, but it's none of the faults.

// `exact` is the true shape at the step where the run ended. `growth` is none if it's stable.
pub data Diagnosis {
  scheme: Scheme,
  run: Run,
  exact: Frozen<List<F64>>,
  growth: Growth?,
  outcome: Outcome,
}

pub fn diagnose(
  setup: Setup,
  truth: Truth,
  scheme: Scheme,
  growth: Growth?,
  take run: Run,
) -> Diagnosis {
  claim identical(result.scheme, scheme) and identical(result.run, old run)
  claim (result.outcome is :blew_up) == result.run.blew_up
  claim identical(result.growth, growth)
  claim if result.outcome is :finished(found) {
    identical(result.exact.value, truth.exact.value)
      and found.is_exact == (result.run.values == truth.exact.value)
      and identical(found.energy_kept, energy(result.run.values) / truth.starting_energy)
      and found.placement.keeps_rules(setup, scheme, result.run)
      and found.overshoots == leaves_range(setup, result.run.values)
  }

  exact = if run.blew_up { Frozen.of(setup.exact(run.steps_taken)) } else { truth.exact }
  outcome: Outcome = if run.blew_up {
    :blew_up
  } else {
    :finished(examine(setup, scheme, run, truth, is_stable: growth is none))
  }

  Diagnosis { scheme, run, exact, growth, outcome }
}

pub fn Diagnosis.verdict(self) -> Verdict {
  claim (result is :blew_up) == (@outcome is :blew_up)
  claim if result is :accurate | :exact { @growth is none }
  claim (result is :exact)
    == (@outcome is :finished(found)
      and found.is_exact
      and not found.placement.is_lost()
      and @growth is none)

  // A scheme is blamed for just the faults that were measured, and is only accurate without any.
  claim if result is :faulty(faults) {
    @outcome is :finished(found)
      and faults.has(:smears) == found.smears()
      and faults.has(:ripples) == found.ripples()
      and faults.has(:lags) == found.placement.lags()
      and faults.has(:leads) == found.placement.leads()
  }

  claim if result is :accurate {
    @outcome is :finished(found)
      and found.error < 0.05
      and not (found.smears()
        or found.ripples()
        or found.placement.lags()
        or found.placement.leads()
        or found.placement.is_lost())
  }

  :finished(found) = @outcome else return :blew_up
  if @growth is not none { return :unstable }
  if found.placement.is_lost() { return :lost }
  if found.is_exact { return :exact }
  faults = found.faults()
  if not faults.is_empty() { return :faulty(faults) }
  if found.error < accurate_error { :accurate } else { :distorted }
}

// Runs every scheme, and returns what became of each, in order.
pub fn compare(setup: Setup, entrants: [Scheme]) -> List<Diagnosis> {
  claim result.size == entrants.size
  claim every at, entry in result {
    identical(entry.scheme, entrants[at]) and entry.run.is_complete(setup.steps)
  }

  // Every scheme starts from the same values and takes the same steps, unless it blows up first.
  claim every entry in result {
    if setup.is_provable(entry.scheme.weights) {
      entry.run.is_fair(setup.shape.start(setup.cells), entry.scheme.weights, setup.steps)
    }
  }

  // Each scheme is judged by its own weights' growth.
  claim every entry in result {
    identical(entry.growth, spectrum.growth(entry.scheme.weights, setup.cells))
  }

  // A run that blew up is never ranked, and no verdict hides it.
  claim every entry in result {
    if entry.run.blew_up { rank(entry, result) is none and entry.verdict() is :blew_up }
  }

  // Upwind at one cell per step is called exact, and nothing is unless it equals the shifted shape.
  claim every entry in result {
    if is_upwind_at_one(setup, entry.scheme.weights) { entry.verdict() is :exact }
  }

  claim every entry in result {
    if entry.verdict() is :exact { entry.run.values == setup.exact(setup.steps) }
  }

  // A wave that can't be followed is never ranked if its weights put it half a lap or more out.
  claim every entry in result {
    if entry.outcome is :finished(found) and found.placement.lag() is none {
      not drifts_half_a_lap(setup, entry.scheme) or rank(entry, result) is none
    }
  }

  // A stable classic scheme keeps its rank when its wave can't be followed.
  claim every entry in result {
    if entry.outcome is :finished(found)
        and found.placement.lag() is none
        and entry.growth is none {
      entry.scheme.classic is none or rank(entry, result) is not none
    }
  }

  // A wave is never put on a side that its shortfall or its speeds rule out.
  claim every entry in result {
    if entry.outcome is :finished(found) {
      found.placement.keeps_rules(setup, entry.scheme, entry.run)
    }
  }

  // The share of energy that a result keeps depends only on that result and the starting shape.
  claim every entry in result {
    if entry.outcome is :finished(found) {
      identical(
        found.energy_kept,
        energy(entry.run.values) / energy(setup.shape.start(setup.cells)),
      )
    }
  }

  // An overshoot of 1% is always found, whether or not the scheme is stable.
  claim every entry in result {
    if entry.outcome is :finished(found) {
      found.overshoots == leaves_range(setup, entry.run.values)
    }
  }

  runs = setup.run_all(entrants)
  growths = parallel.map(entrants, scheme => spectrum.growth(scheme.weights, setup.cells))
  truth = Truth(setup)
  var diagnoses = List<Diagnosis>()
  for at, run in take runs {
    proof if is_upwind_at_one(setup, entrants[at].weights) {
      exactness.upwind_is_exact(setup, entrants[at].weights, run)
      upwind_keeps_pace(entrants[at], setup.time_step)
    }

    diagnoses.push(diagnose(setup, truth, entrants[at], growths[at], run))
  }

  diagnoses
}

proof fn upwind_keeps_pace(scheme: Scheme, time_step: F64) {
  require takes_from_behind(scheme.weights, direction_of(time_step)), time_step.abs() == 1.0
  claim scheme.is_exact_shift(time_step) and spectrum.only_averages(scheme.weights)
}
