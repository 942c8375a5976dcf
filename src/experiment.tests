import ./ring { plain_step }
import ./schemes { Classic }

type SmallRing = Int where 8 <= it <= 80
type FewSteps = Int where 0 <= it <= 100
type Tenths = Int where 1 <= it <= 25

test "upwind at one cell per step is exact" (shape: Shape, cells: SmallRing, steps: u8) {
  setup = Setup { shape, cells, time_step: 1.0, steps }
  expect setup.run_all([Classic.upwind.scheme(1.0)])
    == [Run { steps_taken: steps, blew_up: false, values: setup.exact(steps) }]
}

test "schemes share their start and their steps, and stop at the first that blows up" (
  shape: Shape,
  cells: SmallRing,
  tenths: Tenths,
  steps: FewSteps,
) {
  setup = Setup { shape, cells, time_step: F64(tenths) / 10.0, steps }
  entrants = Classic.all.map(classic => classic.scheme(setup.time_step))
  for at, result in setup.run_all(entrants) {
    var values = shape.start(cells), taken = 0
    while taken < steps and values.all(value => value.abs() <= 10.0) {
      values = plain_step(values, entrants[at].weights)
      taken += 1
    }

    expect result.values == values
    expect result.steps_taken == taken
    expect result.blew_up == values.any(value => value.abs() > 10.0)
  }
}

test "a blow-up on the very last step counts" {
  expect run([1.0], [2.0], 3) == Run { steps_taken: 3, blew_up: false, values: [8.0] }
  expect run([1.0], [2.0], each(4, 5)) == Run { steps_taken: 4, blew_up: true, values: [16.0] }
}

expect steps_for_laps(1.0, 64, 0.8) == 80
expect steps_for_laps(1.0, 64, 0.7) == 91
expect steps_for_laps(0.001, 64, 0.8) == 1
expect steps_for_laps(1.0, 64, 1e-300) is none
