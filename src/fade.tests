import random

// The proof of a leap has this as its condition. Only floats that are nearly opposite can break it.
test "floats have gaps, at every exponent" {
  last_place: u64 = (1 << 52) - 1
  for exponent in 0..=1033 {
    for place in [0, 1, 2, last_place / 3, last_place - 1, last_place] {
      bits = (u64(exponent) << 52) + place
      for apart in 0..4 {
        (low, high) = (F64.from_bits(bits), F64.from_bits(bits + u64(apart)))
        expect keeps_a_bit(low, -high) and keeps_a_bit(-low, high)
        expect keeps_a_bit(high, -low) and keeps_a_bit(-high, low)
      }
    }
  }
}

test "and between any two floats" (a: F64, b: F64, apart: u8) {
  expect keeps_a_bit(a, b)
  expect keeps_a_bit(-a, F64.from_bits(a.bits() +% u64(apart)))
}

test "the closest cancellation leaves no less than the floor says" (seed: u32) {
  var rng = random.new(seed)
  (weight, value) = (0.01 + rng.float(), 0.01 + rng.float())
  sum = weight * F64.from_bits(value.bits() + 1) - weight * value
  expect sum == 0.0 or sum >= floor_after<1>(value, least_tap([weight, -weight]))
}
