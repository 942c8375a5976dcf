// Measurements that compare a scheme's values with the exact ones.
import math

// Returns the root-mean-square difference, as a share of the exact shape's own size.
pub fn relative_error(values: [F64], exact: [F64]) -> F64 {
  require values.size == exact.size

  (math.sum_of_pairs(values, exact, (a, b) => (a - b) * (a - b)) / math.dot(exact, exact)).sqrt()
}

// Returns the sum of the squared distances from the mean level. Smearing drains it. Unlike the
// peak's height, it also shows the rounding of a square's corners.
pub fn energy(values: [F64]) -> F64 {
  mean = math.sum(values) / F64(values.size)
  math.sum_of(values, value => (value - mean) * (value - mean))
}

pub fn highest(values: [F64]) -> F64 { values.max() else panic("a ring has cells") }
pub fn lowest(values: [F64]) -> F64 { values.min() else panic("a ring has cells") }

// Counts the crests round the ring that stand at least `depth` above the dips on both sides.
pub fn count_crests(values: [F64], depth: F64) -> Int {
  // Going from the lowest cell back to itself means that no crest is cut in two.
  first = values.find_min_by(value => value) else return 0
  var crests = 0, is_climbing = false, extreme = values[first]
  for offset in 1..=values.size {
    value = values[(first + offset) % values.size]
    if is_climbing {
      if extreme - value >= depth {
        (crests, is_climbing, extreme) = (crests + 1, false, value)
      } else {
        extreme = max(extreme, value)
      }
    } else if value - extreme >= depth {
      (is_climbing, extreme) = (true, value)
    } else {
      extreme = min(extreme, value)
    }
  }

  crests
}
