// Runs the schemes side by side, and judges each one. The lab's main rules are claimed here.
import parallel
import ./diagnosis { Diagnosis, diagnose }
import ./exactness { direction_of, is_upwind_at_one, takes_from_behind }
import ./experiment { Setup }
import ./findings { Truth }
import ./placement { drifts_half_a_lap }
import ./ranking { rank }
import ./schemes { Scheme }
import ./spectrum

// Runs every scheme, and returns what became of each, in order.
pub fn compare(setup: Setup, entrants: [Scheme]) -> List<Diagnosis> {
  claim result.size == entrants.size
  claim every at, entry in result {
    identical(entry.scheme, entrants[at]) and entry.run.is_complete(setup.steps)
  }

  // Every scheme starts from the same values and takes the same steps, unless it blows up first.
  claim every entry in result {
    if setup.is_provable(entry.scheme.weights) {
      entry.run.is_fair(setup.shape.start(setup.cells), entry.scheme.weights, setup.steps)
    }
  }

  // Each scheme is judged by its own weights' growth.
  claim every entry in result {
    identical(entry.growth, spectrum.growth(entry.scheme.weights, setup.cells))
  }

  // A run that blew up is never ranked, and no verdict hides it.
  claim every entry in result {
    if entry.run.blew_up { rank(entry, result) is none and entry.verdict() is :blew_up }
  }

  // Upwind at one cell per step is called exact, and nothing is unless it equals the shifted shape.
  claim every entry in result {
    if is_upwind_at_one(setup, entry.scheme.weights) { entry.verdict() is :exact }
  }

  claim every entry in result {
    if entry.verdict() is :exact { entry.run.values == setup.exact(setup.steps) }
  }

  // A wave that can't be followed is never ranked if its weights put it half a lap or more out.
  claim every entry in result {
    if entry.outcome is :finished(found) and found.placement.lag() is none {
      not drifts_half_a_lap(setup, entry.scheme) or rank(entry, result) is none
    }
  }

  // A stable classic scheme keeps its rank when its wave can't be followed.
  claim every entry in result {
    if entry.outcome is :finished(found)
        and found.placement.lag() is none
        and entry.growth is none {
      entry.scheme.classic is none or rank(entry, result) is not none
    }
  }

  // The rules on energy, overshoots and a wave's place hold for each run that finished.
  claim every entry in result {
    if entry.outcome is :finished(found) { found.keeps_rules(setup, entry.scheme, entry.run) }
  }

  runs = setup.run_all(entrants)
  growths = parallel.map(entrants, scheme => spectrum.growth(scheme.weights, setup.cells))
  truth = Truth(setup)
  var diagnoses = List<Diagnosis>()
  for at, run in take runs {
    invariant every entry in diagnoses {
      if entry.outcome is :finished(found) { found.keeps_rules(setup, entry.scheme, entry.run) }
    }

    proof if is_upwind_at_one(setup, entrants[at].weights) {
      exactness.upwind_is_exact(setup, entrants[at].weights, run)
      upwind_keeps_pace(entrants[at], setup.time_step)
    }

    diagnoses.push(diagnose(setup, truth, entrants[at], growths[at], run))
  }

  diagnoses
}

proof fn upwind_keeps_pace(scheme: Scheme, time_step: F64) {
  require takes_from_behind(scheme.weights, direction_of(time_step)), time_step.abs() == 1.0
  claim scheme.is_exact_shift(time_step) and spectrum.only_averages(scheme.weights)
}
