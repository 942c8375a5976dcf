// Measures a run that took all of its steps, and says which faults it has.
import ./experiment { Run, Setup }
import ./measures { energy, highest, lowest }
import ./placement { Placement }
import ./schemes { Scheme }

// What it takes to be blamed for a fault.
const smearing_loss = 0.05  // of the wave's energy
const ripple_depth = 0.01   // of the shape's height

// With less of its starting energy left than this, a wave is too faint to say where it is.
const faintest_energy = 0.01

// A share of the energy that's this near to one of its limits is on it, but for rounding.
const energy_rounding = 1e-12

// A run with no fault is called accurate if its error is below this.
pub const accurate_error = 0.05

pub data Findings {
  is_exact: Bool,
  is_stable: Bool,
  error: F64 where it >= 0.0,
  energy_kept: F64,        // as a share of the starting shape's
  exact_energy_kept: F64,  // the same, for the exact shape
  false_crests: Int,
  overshoots: Bool,  // It leaves the shape's range, by a ripple's depth or more.
  placement: Placement,
}

pub fn Findings.smears(self) -> Bool {
  if @has_large_loss() { return not @has_excused_loss() }

  // On a fine ring, blurred cliffs cost little energy. That's still smearing if it accounts for a
  // large error that no other fault explains.
  has_other_fault = @ripples() or @placement.lags() or @placement.leads()
  not has_other_fault and @error >= accurate_error and 1.0 - @energy_kept >= @error * @error
}

fn Findings.has_large_loss(self) -> Bool { 1.0 - @energy_kept >= smearing_loss - energy_rounding }

// The exact shape loses energy too, when a cliff or a spike is shared between two cells. A result
// that's close to it isn't blamed for doing the same.
pub fn Findings.has_excused_loss(self) -> Bool {
  @has_large_loss()
    and @error < accurate_error
    and @energy_kept > (1.0 - smearing_loss) * @exact_energy_kept + energy_rounding
}

// A single false dip makes no crest, but is a ripple too. An unstable scheme isn't blamed for one,
// since it can leave the shape's range just by growing.
pub fn Findings.ripples(self) -> Bool { @false_crests > 0 or (@overshoots and @is_stable) }

pub type Fault = smears | ripples | lags | leads

pub fn Findings.faults(self) -> List<Fault> {
  Fault.all.filter(fault => match fault {
    :smears => @smears()
    :ripples => @ripples()
    :lags => @placement.lags()
    :leads => @placement.leads()
  })
}

// What every run that took all of its steps is compared with. They share one copy.
pub data Truth { exact: Frozen<List<F64>>, crests: Int, starting_energy: F64 }

pub fn Truth.new(setup: Setup) -> Truth {
  claim result.is_for(setup)

  start = setup.shape.start(setup.cells)

  // True crests are counted more generously, so that one on the borderline is never called false.
  at_start = measures.count_crests(start, ripple_depth / 2.0)
  exact = setup.exact(setup.steps)
  crests = max(at_start, measures.count_crests(exact, ripple_depth / 2.0))
  Truth { exact: Frozen.of(exact), crests, starting_energy: energy(start) }
}

pub fn examine(setup: Setup, scheme: Scheme, run: Run, truth: Truth, is_stable: Bool) -> Findings {
  proved require truth.is_for(setup)
  claim result.keeps_rules(setup, scheme, run)

  exact = truth.exact.value
  overshoot = max(highest(run.values) - 1.0, setup.shape.floor(setup.cells) - lowest(run.values))
  energy_kept = energy(run.values) / truth.starting_energy
  is_faint = energy_kept < faintest_energy - energy_rounding
  Findings {
    is_exact: run.values == exact,
    is_stable,
    error: measures.relative_error(run.values, exact),
    energy_kept,
    exact_energy_kept: energy(exact) / truth.starting_energy,
    false_crests: max(measures.count_crests(run.values, ripple_depth) - truth.crests, 0),
    overshoots: overshoot >= ripple_depth,
    placement: placement.locate(setup, scheme, run, is_faint),
  }
}

// The rest of this file is the rules that findings have to keep.

// `examine`, `diagnose` and `compare` each claim this, so a new rule is only written here.
pub spec fn Findings.keeps_rules(self, setup: Setup, scheme: Scheme, run: Run) -> Bool {
  @is_exact == (run.values == setup.exact(setup.steps))
    and @measures_energy_from_start(setup, run)
    and @finds_overshoot(setup, run)
    and @placement.keeps_rules(setup, scheme, run)
}

// The share of energy that a result keeps depends only on that result and the starting shape.
spec fn Findings.measures_energy_from_start(self, setup: Setup, run: Run) -> Bool {
  identical(@energy_kept, energy(run.values) / energy(setup.shape.start(setup.cells)))
}

// An overshoot of 1% is always found, whether or not the scheme is stable.
spec fn Findings.finds_overshoot(self, setup: Setup, run: Run) -> Bool {
  beyond = max(highest(run.values) - 1.0, setup.shape.floor(setup.cells) - lowest(run.values))
  @overshoots == (beyond >= 0.01)
}

pub spec fn Truth.is_for(self, setup: Setup) -> Bool {
  identical(@exact.value, setup.exact(setup.steps))
    and identical(@starting_energy, energy(setup.shape.start(setup.cells)))
}
