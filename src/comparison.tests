import ./samples { HundredthsTo100, SmallRing }
import ./schemes { Classic }
import ./shapes { Shape }

pub fn one_lap(shape: Shape, time_step: F64) -> Setup {
  steps = experiment.steps_for_laps(1.0, 64, time_step) else panic("a lap can be counted")
  Setup { shape, cells: 64, time_step, steps }
}

pub fn diagnosed(setup: Setup, classic: Classic) -> Diagnosis {
  compare(setup, [classic.scheme(setup.time_step)])[0]
}

test "upwind at one cell per step is always called exact, and comes first" (
  shape: Shape,
  cells: SmallRing,
  steps: u8,
) {
  setup = Setup { shape, cells, time_step: each(1.0, -1.0), steps }
  diagnoses = compare(setup, Classic.all.map(classic => classic.scheme(setup.time_step)))
  expect diagnoses[0].verdict() == :exact
  expect rank(diagnoses[0], diagnoses) == 1
  expect diagnoses[0].outcome is :finished(found) and found.faults().is_empty()
}

fn is_same_lag(left: F64?, right: F64?) -> Bool {
  cells = left else return right is none
  right is some(other) and cells.is_near(other, 1e-6)
}

test "a leftward run is measured like its mirror image" (
  classic: Classic,
  shape: Shape,
  small: SmallRing,
  step: HundredthsTo100,
  steps: u8,
) {
  // An unstable scheme magnifies rounding, which differs between the two.
  taken = if classic.stable_up_to is none { steps % 8 } else { steps }
  rightward = Setup { shape, cells: 3 * small, time_step: F64(step) / 100.0, steps: taken }
  right = diagnosed(rightward, classic)
  left = diagnosed(Setup { ..rightward, time_step: -rightward.time_step }, classic)
  expect (left.run.blew_up, left.run.steps_taken) == (right.run.blew_up, right.run.steps_taken)
  expect left.growth?.bands == right.growth?.bands
  if left.outcome is :finished(found) and right.outcome is :finished(mirrored) {
    expect found.error.is_near(mirrored.error, 1e-9)
    expect found.energy_kept.is_near(mirrored.energy_kept, 1e-9)
    expect is_same_lag(found.placement.lag(), mirrored.placement.lag())
      and found.placement.is_lost() == mirrored.placement.is_lost()
  }
}
