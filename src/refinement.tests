import ./ring { Weights }
import ./samples { HundredthsTo100 }
import ./schemes { Classic }
import ./shapes { Shape }
import ./spectrum

// Runs one scheme on 64, 128 and 256 cells.
fn study_of(shape: Shape, time_step: F64, steps: Size, weights: Weights) -> Study {
  setups =
    [1, 2, 4].map(scale => Setup { shape, cells: 64 * scale, time_step, steps: steps * scale })
  study(setups, [Scheme { name: "own", weights }])
}

fn Study.counts(self) -> List<Bool> { @trials.map(trial => trial.counted_error(0) is not none) }
fn Study.has_orders(self) -> List<Bool> { [0, 1, 2].map(at => @order(at, 0) is not none) }

test "an order needs two runs that count, and the finest ring decides stability" {
  expect study_of(:bell, 0.5, 128, [0.5, 0.5, 0.0]).has_orders() == [false, true, true]

  // Only wavelengths near 4.13 cells grow. None fits the first ring, so that alone has a rank.
  creeping = study_of(:sine, 0.5, 4, [-0.125, 0.025, 0.749, 0.025, -0.125])
  expect creeping.counts() == [true, false, false]
  expect creeping.has_orders() == [false, false, false]
  expect creeping.convergence(0) == :unstable
}

test "a ranked run only counts if its error is above rounding, which grows with the steps" {
  // Each step shifts the shape, and takes this share off its height.
  (loss, counts) = each((0.0, false), (7e-16, false), (1.3e-15, true))
  fading = study_of(:square, 1.0, 100, [1.0 - loss, 0.0, 0.0])
  expect fading.trials.all(trial => rank(trial.diagnoses[0], trial.diagnoses) == 1)
  expect fading.counts() == [counts, counts, counts]
  expect fading.has_orders() == [false, counts, counts]
}

test "a scheme isn't exact on every ring if any one ring says otherwise" {
  var shifting = study_of(:square, 1.0, 5, [1.0, 0.0, 0.0])
  expect shifting.convergence(0) == :exact

  at = each(0..3)
  shifting.trials[at] = study_of(:square, 1.0, 5, [1.0 - 1e-12, 0.0, 0.0]).trials[at]
  expect shifting.convergence(0) == :order(10)
}

type Nudge = Int where -9 <= it <= 9

test "weights with the right sum and speed converge unless they grow, even on a far finer ring" (
  classic: Classic,
  step: HundredthsTo100,
  nudge: Nudge,
) {
  // A little blurring or sharpening changes neither the sum nor the drift.
  time_step = each(1.0, -1.0) * F64(step) / 100.0
  var weights = classic.weights(time_step)
  for at, part in [1.0, -2.0, 1.0] {
    weights[weights.size / 2 - 1 + at] += 1e-6 * F64(nudge) * part
  }

  grows = spectrum.growth(weights, 256) is not none
    or spectrum.response(weights, 8192, 1).gain > 1.0 + 1e-14
  expect (study_of(:sine, time_step, 2, weights).convergence(0) is :exact | :order(_)) == not grows
}
