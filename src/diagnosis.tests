import ./comparison { diagnosed, one_lap }
import ./findings { faultless }

test "the classic schemes get their textbook verdicts" {
  expect diagnosed(one_lap(:square, 1.0), :upwind).verdict() == :exact
  expect diagnosed(one_lap(:square, 0.8), :upwind).verdict() == :faulty([:smears])
  expect diagnosed(one_lap(:bell, 0.8), :lax_wendroff).verdict() == :faulty([:ripples, :lags])
  expect diagnosed(one_lap(:bell, 0.5), :beam_warming).verdict() == :faulty([:ripples, :leads])
  expect diagnosed(one_lap(:sine, 0.8), :lax_wendroff).verdict() == :accurate
  expect diagnosed(one_lap(:square, 0.8), :centered).verdict() == :blew_up
  expect diagnosed(one_lap(:sine, 0.1), :centered).verdict() == :unstable
}

test "Lax-Friedrichs splits a spike between odd and even cells, without overshooting" {
  expect diagnosed(one_lap(:spike, 0.5), :lax_friedrichs).verdict()
    == :faulty([:smears, :ripples, :leads])
}

test "blurred cliffs are smearing, even if they cost little energy" {
  setup = Setup { shape: :square, cells: 1000, time_step: 0.5, steps: 200 }
  blurred = diagnosed(setup, :upwind)
  expect blurred.outcome is :finished(found) and found.energy_kept > 0.95
  expect blurred.verdict() == :faulty([:smears])
  expect diagnosed(setup, :lax_wendroff).verdict() == :faulty([:ripples])
}

fn verdict_for(found: Findings) -> Verdict {
  setup = Setup { shape: :square, cells: 8, time_step: 0.5, steps: 0 }
  Diagnosis { ..diagnosed(setup, :upwind), outcome: :finished(found) }.verdict()
}

test "each fault starts where the README says" {
  expect verdict_for(faultless) == :accurate
  expect verdict_for(Findings { ..faultless, energy_kept: 0.949 }) == :faulty([:smears])
  expect verdict_for(Findings { ..faultless, error: 0.05 }) == :faulty([:smears])
  expect verdict_for(Findings { ..faultless, error: 0.05, energy_kept: 0.999 }) == :distorted
  expect verdict_for(Findings { ..faultless, placement: :followed(0.25) }) == :faulty([:lags])
  expect verdict_for(Findings { ..faultless, placement: :followed(-0.24) }) == :accurate
  expect verdict_for(Findings { ..faultless, placement: :followed(-0.25) }) == :faulty([:leads])
}

test "a loss is excused with an error under 5%, and over 95% of the exact shape's energy" {
  halved = Findings { ..faultless, energy_kept: 0.476, exact_energy_kept: 0.5 }
  expect verdict_for(halved) == :accurate
  expect verdict_for(Findings { ..halved, energy_kept: 0.475 }) == :faulty([:smears])
  expect verdict_for(Findings { ..halved, error: 0.05 }) == :faulty([:smears])
}

test "a packet that dips far below its true troughs ripples, on a small ring too" {
  setup = Setup { shape: :packet, cells: 16, time_step: 0.1, steps: 16 }
  expect diagnosed(setup, :lax_wendroff).verdict() == :faulty([:smears, :ripples, :lags])
}
