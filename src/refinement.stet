// Runs the schemes on finer and finer rings, to see whether that cures their errors, and how fast.
import ./diagnosis { Diagnosis }
import ./experiment { Setup }
import ./schemes { Scheme }

// What became of every scheme on one ring. A scheme has the same place, `entrant`, in each trial.
pub data Trial { setup: Setup, diagnoses: List<Diagnosis> }

// The trials go from the coarsest ring to the finest.
pub data Study { trials: List<Trial> } where trials.size > 0

pub fn study(setups: [Setup], entrants: [Scheme]) -> Study {
  require setups.size > 0

  Study {
    trials: setups.map(setup => Trial { setup, diagnoses: diagnosis.compare(setup, entrants) }),
  }
}

pub fn Study.finest(self) -> read Trial { @trials[@trials.size - 1] }
