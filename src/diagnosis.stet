// Judges each run, and ranks those that can be trusted.
import ./experiment { Run, Setup }
import ./measures
import ./schemes { Scheme }
import ./spectrum { Growth }

// A run that blew up isn't measured, so it has no error to be ranked by.
pub type Outcome = blew_up | finished(Findings)

pub data Findings { is_exact: Bool, error: F64 }

// `exact` is the true shape at the step where the run ended. `growth` is none if it's stable.
pub data Diagnosis { scheme: Scheme, run: Run, exact: List<F64>, growth: Growth?, outcome: Outcome }

pub fn diagnose(setup: Setup, scheme: Scheme, take run: Run) -> Diagnosis {
  exact = setup.exact(run.steps_taken)
  outcome: Outcome = if run.blew_up { :blew_up } else { :finished(examine(run, exact)) }
  Diagnosis { scheme, run, exact, growth: spectrum.growth(scheme.weights, setup.cells), outcome }
}

fn examine(run: Run, exact: [F64]) -> Findings {
  Findings { is_exact: run.values == exact, error: measures.relative_error(run.values, exact) }
}

// Returns the error that a scheme is ranked by, or none if it may not be ranked. An unstable
// scheme can have a tiny error just before it blows up.
fn Diagnosis.score(self) -> F64? {
  :finished(findings) = @outcome else return none
  if @growth is none { findings.error } else { none }
}

// Returns this scheme's place among `rivals`, from 1. Equal errors share a place.
pub fn Diagnosis.rank(self, rivals: [Diagnosis]) -> Int? {
  own = try @score()
  1 + rivals.count(rival => rival.score() is some(other) and other < own)
}

// Runs every scheme, and returns what became of each, in order.
pub fn compare(setup: Setup, entrants: [Scheme]) -> List<Diagnosis> {
  var diagnoses = List<Diagnosis>()
  for at, run in take setup.run_all(entrants) { diagnoses.push(diagnose(setup, entrants[at], run)) }
  diagnoses
}
