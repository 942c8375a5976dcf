// Measurements that compare a scheme's values with the exact ones.
import math

// Returns the root-mean-square difference, as a share of the exact shape's own size.
pub fn relative_error(values: [F64], exact: [F64]) -> F64 {
  require values.size == exact.size

  (math.sum_of_pairs(values, exact, (a, b) => (a - b) * (a - b)) / math.dot(exact, exact)).sqrt()
}

expect relative_error([3.0, 4.0], [3.0, 4.0]) == 0.0
expect relative_error([0.0, 0.0], [3.0, 4.0]) == 1.0
expect relative_error([3.0, 5.0], [3.0, 4.0]).is_near(0.2, 1e-15)
