import ./schemes { Classic }
import ./shapes { Shape }

fn one_lap(shape: Shape, time_step: F64) -> Setup {
  steps = experiment.steps_for_laps(1.0, 64, time_step) else panic("a lap can be counted")
  Setup { shape, cells: 64, time_step, steps }
}

fn ranks(setup: Setup, classics: [Classic]) -> List<Int?> {
  diagnoses = compare(setup, classics.map(classic => classic.scheme(setup.time_step)))
  diagnoses.map(diagnosis => diagnosis.rank(diagnoses))
}

test "the least error comes first, and a run that blew up has no rank" {
  expect ranks(one_lap(:bell, 0.8), [:lax_friedrichs, :downwind, :lax_wendroff, :upwind])
    == [3, none, 1, 2]
}

test "equal errors share a place" {
  expect ranks(one_lap(:square, 1.0), [:upwind, :lax_wendroff, :centered]) == [1, 1, none]
}

test "a run that blew up doesn't win even when it's alone" {
  expect ranks(one_lap(:square, 1.5), [:upwind]) == [none]
}

test "an unstable scheme has no rank, even while its error is the least" {
  setup = Setup { shape: :sine, cells: 64, time_step: 1.01, steps: 5 }
  expect ranks(setup, [:lax_wendroff, :beam_warming]) == [none, 1]
}
