// Says where a wave ended, compared with where it should be.
import ./experiment { Run, Setup }
import ./schemes { Scheme }
import ./spectrum { is_never_fast, is_never_slow }

// A wave is blamed for lagging, or leading, from this many cells out of place.
const lag_cells = 0.25

// A center that's this many cells short of a limit has reached it, since it's found from an angle.
const center_rounding = 1e-6

// Rounding can leave weights this share short of half a lap when they're exactly that far out. For
// example, (1 - 0.9) * 320 comes to just under 32.
const drift_rounding = 1e-12

// Each number is how many cells behind the wave is, and is negative if it's ahead. A wave is lost
// if it's half a lap or more out of place.
pub type Placement =
  | followed(F64)
  | lost_by_center(F64)
  | untold                 // It can't be followed, and its weights don't show that it's lost.
  | lost_by_weights(F64?)  // It can't be followed. This is none if its speeds rule out that side.

// Returns how many cells behind the wave's center is, or none if it can't be followed.
pub fn Placement.lag(self) -> F64? {
  match self {
    :followed(behind) | :lost_by_center(behind) => behind
    :untold | :lost_by_weights(_) => none
  }
}

pub fn Placement.is_lost(self) -> Bool { self is :lost_by_center(_) | :lost_by_weights(_) }
pub fn Placement.lags(self) -> Bool { @lag() is some(cells) and reaches(cells, lag_cells) }
pub fn Placement.leads(self) -> Bool { @lag() is some(cells) and reaches(-cells, lag_cells) }

fn reaches(cells_out: F64, limit: F64) -> Bool { cells_out >= limit - center_rounding }

// A lag is given to two decimals, so any less than this is "in the right place".
pub fn is_noticeable(lag: F64) -> Bool { lag.abs() >= 0.005 }

// Places a wave by its center if that can be followed, and otherwise by its scheme's weights.
pub fn locate(setup: Setup, scheme: Scheme, run: Run, is_faint: Bool) -> Placement {
  claim result.keeps_rules(setup, scheme, run)

  // An exact shift keeps pace with the wave, so its verdict needn't rest on the tracker's angles.
  if scheme.is_exact_shift(setup.time_step) { return :followed(0.0) }

  half_lap = F64(setup.cells) / 2.0
  if not is_faint and run.lag is some(seen) and is_credible(setup, scheme, seen) {
    return if reaches(seen.abs(), half_lap) { :lost_by_center(seen) } else { :followed(seen) }
  }

  proof rounding_only_shortens(half_lap)
  behind = lag_by_weights(setup, scheme) else return :untold
  if not (behind.abs() >= half_lap * (1.0 - drift_rounding)) { return :untold }

  // The drift alone makes a wave lost, so that it's never ranked. Its speeds only decide whether
  // the distance may be told.
  :lost_by_weights(if is_credible(setup, scheme, behind) { behind } else { none })
}

// Returns false for a lag that the scheme's speeds rule out. A wave that has lost its shape can
// have its center anywhere, and the drift is that of waves longer than any that fit the ring.
fn is_credible(setup: Setup, scheme: Scheme, behind: F64) -> Bool {
  not (is_noticeable(behind)
    and spectrum.speeds_rule_out(scheme.weights, setup.cells, setup.time_step, behind))
}

// Returns how many cells behind a scheme's weights put the wave, or none if they have no drift.
fn lag_by_weights(setup: Setup, scheme: Scheme) -> F64? {
  claim if scheme.drift(setup.time_step) is some(pace)
      and setup.falls_short(pace, setup.time_step) {
    result is some(behind) and not (behind < 0.0)
  }

  claim if drifts_half_a_lap(setup, scheme) {
    result is some(cells) and cells.abs() >= F64(setup.cells) / 2.0
  }

  drift = try scheme.drift(setup.time_step)
  proof gap_keeps_its_sign(setup.time_step, drift, setup.steps)
  setup.forward((setup.time_step - drift) * F64(setup.steps))
}

// The rest of this file is the rules that a placement has to keep, and their lemmas.

pub spec fn Placement.keeps_rules(self, setup: Setup, scheme: Scheme, run: Run) -> Bool {
  not (@is_lost() and scheme.is_exact_shift(setup.time_step))
    and @heeds_drift(setup, scheme)
    and @heeds_speeds(setup, scheme)
    and @heeds_shortfall(setup, scheme, run)
}

// A wave that can't be followed is lost if its weights put it half a lap or more out of place,
// which a classic scheme's never do.
spec fn Placement.heeds_drift(self, setup: Setup, scheme: Scheme) -> Bool {
  if @lag() is not none { return true }
  if @is_lost() { scheme.classic is none } else { not drifts_half_a_lap(setup, scheme) }
}

pub spec fn drifts_half_a_lap(setup: Setup, scheme: Scheme) -> Bool {
  scheme.drift(setup.time_step) is some(drift)
    and ((setup.time_step - drift) * F64(setup.steps)).abs() >= F64(setup.cells) / 2.0
}

// A wave is only said to be ahead if some wavelength is too fast, or behind if one is too slow.
spec fn Placement.heeds_speeds(self, setup: Setup, scheme: Scheme) -> Bool {
  (ahead, behind) = (@is_said_ahead() or @leads(), @is_said_behind() or @lags())
  not (ahead and is_never_fast(scheme.weights, setup.cells, setup.time_step))
    and not (behind and is_never_slow(scheme.weights, setup.cells, setup.time_step))
}

// Whichever way it goes, a wave that falls short isn't put ahead by any amount. It falls short if
// it was followed and didn't pass the true one, or if it wasn't and its weights are too slow.
spec fn Placement.heeds_shortfall(self, setup: Setup, scheme: Scheme, run: Run) -> Bool {
  is_short = if @lag() is not none {
    run.lag is some(behind) and behind >= 0.0
  } else {
    scheme.drift(setup.time_step) is some(drift) and setup.falls_short(drift, setup.time_step)
  }

  not (is_short and ((@lag() is some(seen) and seen < 0.0) or @is_said_ahead() or @leads()))
}

// These two are what the Lag line says, which leaves out an unnoticeable lag.
pub spec fn Placement.is_said_ahead(self) -> Bool {
  if @lag() is some(seen) { return seen <= -0.005 }
  self is :lost_by_weights(some(cells)) and cells < 0.0
}

pub spec fn Placement.is_said_behind(self) -> Bool {
  if @lag() is some(seen) { return seen >= 0.005 }
  self is :lost_by_weights(some(cells)) and not (cells < 0.0)
}

proof fn gap_keeps_its_sign(time_step: F64, drift: F64, steps: Size) {
  claim if drift < time_step { not ((time_step - drift) * F64(steps) < 0.0) }
  claim if drift > time_step { not ((time_step - drift) * F64(steps) > 0.0) }
}

proof fn rounding_only_shortens(half_lap: F64) {
  require half_lap >= 4.0
  claim 0.0 < half_lap * (1.0 - drift_rounding) <= half_lap
}
