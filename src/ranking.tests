import ./comparison { compare, one_lap }
import ./experiment { Setup }
import ./samples { HundredthsTo100, SmallRing }
import ./schemes { Classic, Scheme }
import ./shapes { Shape }

fn ranks(setup: Setup, classics: [Classic]) -> List<Int?> {
  diagnoses = compare(setup, classics.map(classic => classic.scheme(setup.time_step)))
  diagnoses.map(entry => rank(entry, diagnoses))
}

test "the least error comes first, and a run that blew up has no rank" {
  expect ranks(one_lap(:bell, 0.8), [:lax_friedrichs, :downwind, :lax_wendroff, :upwind])
    == [3, none, 1, 2]
}

test "equal errors share a place" {
  expect ranks(one_lap(:square, 1.0), [:upwind, :lax_wendroff, :centered]) == [1, 1, none]
}

test "mirror images tie, though they round differently" {
  expect ranks(one_lap(:square, 0.5), [:upwind, :lax_wendroff, :beam_warming]) == [3, 1, 1]
}

test "they tie on a fine ring too, where the errors are tiny but real ones still count" {
  setup = Setup { shape: :sine, cells: 10_000, time_step: 0.5, steps: 400 }
  expect ranks(setup, [:upwind, :lax_wendroff, :beam_warming, :fromm]) == [4, 2, 2, 1]
}

test "a run that blew up doesn't win even when it's alone" {
  expect ranks(one_lap(:square, 1.5), [:upwind]) == [none]
}

test "an unstable scheme has no rank, even while its error is the least" {
  setup = Setup { shape: :sine, cells: 64, time_step: 1.01, steps: 5 }
  expect ranks(setup, [:lax_wendroff, :beam_warming]) == [none, 1]
}

test "a scheme ties with a copy whose weights are rounded the other way" (
  classic: Classic,
  shape: Shape,
  small: SmallRing,
  step: HundredthsTo100,
  steps: u8,
) {
  setup = Setup { shape, cells: 3 * small, time_step: F64(step) / 100.0, steps }
  original = classic.scheme(setup.time_step)
  toward = each(-9.0, 9.0)
  weights =
    original.weights.map(weight => if weight == 0.0 { 0.0 } else { weight.nextafter(toward) })
  diagnoses = compare(setup, [original, Scheme { name: "copy", weights }])
  expect rank(diagnoses[0], diagnoses) == rank(diagnoses[1], diagnoses)
}
