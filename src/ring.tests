import random

type ExtraCells = Int where 1 <= it <= 100
type SmallReach = Int where 0 <= it <= 4

// The textbook step: one cell at a time, with its neighbors found by remainders.
pub fn plain_step(values: [F64], weights: [F64]) -> List<F64> {
  List.filled_by(values.size, cell => {
    var sum = 0.0
    for tap, weight in weights {
      sum += weight * values[(cell + tap - weights.size / 2).floor_mod(values.size)]
    }

    if sum.abs() < 1e-200 { 0.0 } else { sum }
  })
}

test "the vector step gives the textbook's numbers" (
  extra: ExtraCells,
  sides: SmallReach,
  seed: u32,
) {
  var rng = random.new(seed)
  weights = List.filled_by(2 * sides + 1, _ => 4.0 * rng.float() - 2.0)
  var expected = List.filled_by(2 * sides + extra, _ => 2.0 * rng.float() - 1.0)
  var ring = Ring.new(expected, weights)
  for _ in 0..5 {
    expected = plain_step(expected, weights)
    expect ring.step() == expected.all(value => value.abs() <= 10.0)
    expect ring.values() == expected
  }
}

test "the first weight takes from the left, across the join" {
  var ring = Ring.new([1.0, 2.0, 3.0, 4.0], [1.0, 0.0, 0.0])
  expect ring.step()
  expect ring.values() == [4.0, 1.0, 2.0, 3.0]
}

test "one bad cell is noticed, wherever it is" {
  var values = List.filled(70, 0.0)
  values[each(0..70)] = each(10.001, -10.001, F64.infinity(), F64.nan())
  var ring = Ring.new(values, [1.0])
  expect not ring.step()
}

test "the limit itself hasn't blown up, and a negligible value becomes zero" {
  var ring = Ring.new([10.0, -10.0, 1e-200, 9e-201], [1.0])
  expect ring.step()
  expect ring.values() == [10.0, -10.0, 1e-200, 0.0]
}
