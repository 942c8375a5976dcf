import ./findings { faultless }
import ./samples { HundredthsTo100, SmallRing }
import ./schemes { Classic }
import ./shapes { Shape }

pub fn one_lap(shape: Shape, time_step: F64) -> Setup {
  steps = experiment.steps_for_laps(1.0, 64, time_step) else panic("a lap can be counted")
  Setup { shape, cells: 64, time_step, steps }
}

pub fn diagnosed(setup: Setup, classic: Classic) -> Diagnosis {
  compare(setup, [classic.scheme(setup.time_step)])[0]
}

test "the classic schemes get their textbook verdicts" {
  expect diagnosed(one_lap(:square, 1.0), :upwind).verdict() == :exact
  expect diagnosed(one_lap(:square, 0.8), :upwind).verdict() == :faulty([:smears])
  expect diagnosed(one_lap(:bell, 0.8), :lax_wendroff).verdict() == :faulty([:ripples, :lags])
  expect diagnosed(one_lap(:bell, 0.5), :beam_warming).verdict() == :faulty([:ripples, :leads])
  expect diagnosed(one_lap(:sine, 0.8), :lax_wendroff).verdict() == :accurate
  expect diagnosed(one_lap(:square, 0.8), :centered).verdict() == :blew_up
  expect diagnosed(one_lap(:sine, 0.1), :centered).verdict() == :unstable
}

test "Lax-Friedrichs splits a spike between odd and even cells, without overshooting" {
  expect diagnosed(one_lap(:spike, 0.5), :lax_friedrichs).verdict()
    == :faulty([:smears, :ripples, :leads])
}

test "blurred cliffs are smearing, even if they cost little energy" {
  setup = Setup { shape: :square, cells: 1000, time_step: 0.5, steps: 200 }
  blurred = diagnosed(setup, :upwind)
  expect blurred.outcome is :finished(found) and found.energy_kept > 0.95
  expect blurred.verdict() == :faulty([:smears])
  expect diagnosed(setup, :lax_wendroff).verdict() == :faulty([:ripples])
}

test "upwind at one cell per step is always called exact, and comes first" (
  shape: Shape,
  cells: SmallRing,
  steps: u8,
) {
  setup = Setup { shape, cells, time_step: each(1.0, -1.0), steps }
  diagnoses = compare(setup, Classic.all.map(classic => classic.scheme(setup.time_step)))
  expect diagnoses[0].verdict() == :exact
  expect rank(diagnoses[0], diagnoses) == 1
  expect diagnoses[0].outcome is :finished(found) and found.faults().is_empty()
}

fn verdict_for(found: Findings) -> Verdict {
  setup = Setup { shape: :square, cells: 8, time_step: 0.5, steps: 0 }
  Diagnosis { ..diagnosed(setup, :upwind), outcome: :finished(found) }.verdict()
}

test "each fault starts where the README says" {
  expect verdict_for(faultless) == :accurate
  expect verdict_for(Findings { ..faultless, energy_kept: 0.949 }) == :faulty([:smears])
  expect verdict_for(Findings { ..faultless, error: 0.05 }) == :faulty([:smears])
  expect verdict_for(Findings { ..faultless, error: 0.05, energy_kept: 0.999 }) == :distorted
  expect verdict_for(Findings { ..faultless, placement: :followed(0.25) }) == :faulty([:lags])
  expect verdict_for(Findings { ..faultless, placement: :followed(-0.24) }) == :accurate
  expect verdict_for(Findings { ..faultless, placement: :followed(-0.25) }) == :faulty([:leads])
}

test "a loss is excused with an error under 5%, and over 95% of the exact shape's energy" {
  halved = Findings { ..faultless, energy_kept: 0.476, exact_energy_kept: 0.5 }
  expect verdict_for(halved) == :accurate
  expect verdict_for(Findings { ..halved, energy_kept: 0.475 }) == :faulty([:smears])
  expect verdict_for(Findings { ..halved, error: 0.05 }) == :faulty([:smears])
}

test "a packet that dips far below its true troughs ripples, on a small ring too" {
  setup = Setup { shape: :packet, cells: 16, time_step: 0.1, steps: 16 }
  expect diagnosed(setup, :lax_wendroff).verdict() == :faulty([:smears, :ripples, :lags])
}

fn is_same_lag(left: F64?, right: F64?) -> Bool {
  cells = left else return right is none
  right is some(other) and cells.is_near(other, 1e-6)
}

test "a leftward run is measured like its mirror image" (
  classic: Classic,
  shape: Shape,
  small: SmallRing,
  step: HundredthsTo100,
  steps: u8,
) {
  // An unstable scheme magnifies rounding, which differs between the two.
  taken = if classic.stable_up_to is none { steps % 8 } else { steps }
  rightward = Setup { shape, cells: 3 * small, time_step: F64(step) / 100.0, steps: taken }
  right = diagnosed(rightward, classic)
  left = diagnosed(Setup { ..rightward, time_step: -rightward.time_step }, classic)
  expect (left.run.blew_up, left.run.steps_taken) == (right.run.blew_up, right.run.steps_taken)
  expect left.growth?.bands == right.growth?.bands
  if left.outcome is :finished(found) and right.outcome is :finished(mirrored) {
    expect found.error.is_near(mirrored.error, 1e-9)
    expect found.energy_kept.is_near(mirrored.energy_kept, 1e-9)
    expect is_same_lag(found.placement.lag(), mirrored.placement.lag())
      and found.placement.is_lost() == mirrored.placement.is_lost()
  }
}
