// The proof that one slide lowers a floor by no more than the least tap and the last bit.
part of fade

proof fn floor_only_sinks(floor: F64, least_tap: F64) {
  require 0.0 <= floor <= 10.0, 0.0 <= least_tap <= 1.0
  claim 0.0 <= least_tap * floor * last_bit <= least_tap * floor <= floor
}

proof fn one_slide_fades(values: [F64], taps: [F64], least_tap: F64, floor: F64) {
  require is_modest(taps), cancels_cleanly(taps), has_floor(taps, least_tap), least_tap <= 1.0
  require values.size > 0, is_bounded(values), has_floor(values, floor)

  spec lower = least_tap * floor * last_bit
  claim has_floor(slid(values, taps), lower)
  claim if lower >= negligible { needs_no_settling(values, taps) }

  prove every cell in 0..values.size {
    is_clear(partial_sum(values, taps, cell, taps.size), lower)
  } by {
    sum_is_clear(values, taps, least_tap, floor, cell, taps.size)
  }
}

spec fn is_clear(value: F64, floor: F64) -> Bool { value == 0.0 or value.abs() >= floor }

proof fn sum_is_clear(
  values: [F64],
  taps: [F64],
  least_tap: F64,
  floor: F64,
  cell: Int,
  count: Int,
) {
  require is_modest(taps), cancels_cleanly(taps), has_floor(taps, least_tap), least_tap <= 1.0
  require values.size > 0, is_bounded(values), has_floor(values, floor), 0 <= count <= taps.size
  claim is_clear(partial_sum(values, taps, cell, count), least_tap * floor * last_bit)
  decreases count

  if count > 0 {
    spec sum = partial_sum(values, taps, cell, count - 1)
    spec value = around(values, cell + count - 1)
    sum_is_clear(values, taps, least_tap, floor, cell, count - 1)
    swell.sum_is_small(values, taps, cell, count - 1)

    product_is_clear(taps[count - 1], least_tap, value, floor)
    addition_is_clear(sum, taps[count - 1] * value, least_tap * floor)
  }
}

proof fn product_is_clear(tap: F64, least_tap: F64, value: F64, floor: F64) {
  require 0.0 <= least_tap, tap.abs() <= 2.0, is_clear(tap, least_tap)
  require 0.0 <= floor, value.abs() <= 10.0, is_clear(value, floor)
  claim (tap * value).abs() <= 1000.0 and is_clear(tap * value, least_tap * floor)

  // Rounding keeps products in order, and a sign doesn't change how one rounds.
  if tap > 0.0 and value > 0.0 { product_grows(least_tap, tap, floor, value) }
  if tap > 0.0 and value < 0.0 {
    product_grows(least_tap, tap, floor, -value)
    prove tap * -value == -(tap * value)
  }

  if tap < 0.0 and value > 0.0 { prove -tap * value == -(tap * value) }
}

proof fn product_grows(a: F64, larger_a: F64, b: F64, larger_b: F64) {
  require 0.0 <= a <= larger_a <= 1000.0, 0.0 <= b <= larger_b <= 1000.0
  claim a * b <= larger_a * larger_b
}

proof fn addition_is_clear(sum: F64, product: F64, floor: F64) {
  require sum == 0.0 or floats_have_gaps(), 0.0 <= floor * last_bit <= floor
  require sum.abs() <= 1000.0, is_clear(sum, floor * last_bit), 0.0 <= floor
  require product.abs() <= 1000.0, is_clear(product, floor)
  claim is_clear(sum + product, floor * last_bit)
}
