// Says what became of one scheme, and gives its verdict.
import ./experiment { Run, Setup }
import ./findings { Fault, Findings, Truth, accurate_error, examine }
import ./schemes { Scheme }
import ./spectrum { Growth }

// A run that blew up isn't measured, so it has no error to be ranked by.
pub type Outcome = blew_up | finished(Findings)

pub type Verdict =
  | blew_up
  | unstable
  | lost
  | exact
  | accurate
  | faulty(List<Fault>)
  | distorted  // The error is large, but it's none of the faults.

// `exact` is the true shape at the step where the run ended. `growth` is none if it's stable.
pub data Diagnosis {
  scheme: Scheme,
  run: Run,
  exact: Frozen<List<F64>>,
  growth: Growth?,
  outcome: Outcome,
}

pub fn diagnose(
  setup: Setup,
  truth: Truth,
  scheme: Scheme,
  growth: Growth?,
  take run: Run,
) -> Diagnosis {
  proved require truth.is_for(setup)
  claim identical(result.scheme, scheme) and identical(result.run, old run)
  claim (result.outcome is :blew_up) == result.run.blew_up
  claim identical(result.growth, growth)
  claim if result.outcome is :finished(found) {
    identical(result.exact.value, truth.exact.value)
      and found.keeps_rules(setup, scheme, result.run)
  }

  exact = if run.blew_up { Frozen.of(setup.exact(run.steps_taken)) } else { truth.exact }
  outcome: Outcome = if run.blew_up {
    :blew_up
  } else {
    :finished(examine(setup, scheme, run, truth, is_stable: growth is none))
  }

  Diagnosis { scheme, run, exact, growth, outcome }
}

pub fn Diagnosis.verdict(self) -> Verdict {
  claim (result is :blew_up) == (@outcome is :blew_up)
  claim if result is :accurate | :exact { @growth is none }
  claim (result is :exact)
    == (@outcome is :finished(found)
      and found.is_exact
      and not found.placement.is_lost()
      and @growth is none)

  // A scheme is blamed for just the faults that were measured, and is only accurate without any.
  claim if result is :faulty(faults) {
    @outcome is :finished(found)
      and faults.has(:smears) == found.smears()
      and faults.has(:ripples) == found.ripples()
      and faults.has(:lags) == found.placement.lags()
      and faults.has(:leads) == found.placement.leads()
  }

  claim if result is :accurate {
    @outcome is :finished(found)
      and found.error < 0.05
      and not (found.smears()
        or found.ripples()
        or found.placement.lags()
        or found.placement.leads()
        or found.placement.is_lost())
  }

  :finished(found) = @outcome else return :blew_up
  if @growth is not none { return :unstable }
  if found.placement.is_lost() { return :lost }
  if found.is_exact { return :exact }
  faults = found.faults()
  if not faults.is_empty() { return :faulty(faults) }
  if found.error < accurate_error { :accurate } else { :distorted }
}
