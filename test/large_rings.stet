// Compares whole runs on large rings, on real threads, with the proved single step, bit for bit.
import /src/experiment { Setup }
import /src/ring { Ring }
import /src/schemes { Classic, Scheme }
import /src/shapes { Shape }

fn check(setup: Setup) {
  var entrants = Classic.all.map(classic => classic.scheme(setup.time_step))
  entrants.push(Scheme { name: "five", weights: [-0.0336, 0.8064, 0.3024, -0.0896, 0.0144] })
  entrants.push(Scheme { name: "fading", weights: [-0.45, 0.0, -0.45] })
  entrants.push(Scheme { name: "creeping", weights: [0.8, 0.2001, 0.0] })
  for at, run in setup.run_all(entrants) {
    var expected = Ring.new(setup.shape.start(setup.cells), entrants[at].weights)
    var taken = 0, blew_up = false
    while taken < setup.steps and not blew_up {
      blew_up = not expected.step()
      taken += 1
    }

    if (run.steps_taken, run.blew_up, bits(run.values))
        != (taken, blew_up, bits(expected.values())) {
      panic("{entrants[at].name} differs, for a {setup.shape.name} on {setup.cells} cells")
    }
  }
}

fn bits(values: [F64]) -> List<u64> { values.map(value => value.bits()) }

fn main() {
  for shape in Shape.all {
    for time_step in [0.8, -0.8] {
      check(Setup { shape, cells: 10_003, time_step, steps: 1500 })
    }
  }

  check(Setup { shape: :square, cells: 60_000, time_step: 0.8, steps: 1000 })

  // Long runs, in which some schemes fade to nothing, and others blow up after many leaps.
  for shape in Shape.all {
    for time_step in [0.03, 0.5, 1.0, 1.0004, 2.0, -0.5, -2.0] {
      check(Setup { shape, cells: 131, time_step, steps: 50_000 })
    }
  }
}
