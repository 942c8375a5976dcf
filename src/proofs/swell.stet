// The proof that a leap can't swell by more than a spike does, give or take rounding.
//
// A cell's last value is the last ring weighed by a bare spike. Taking a step off the ring and
// putting it on the spike changes that sum only by rounding. In the end, it's the first ring
// weighed by what the spike has become.
part of swell

spec fn in_units(value: F64) -> Int {
  opaque

  claim -1001 * one <= result <= 1001 * one

  if value.abs() <= 1000.0 { Int(value * F64(one)) } else { 0 }
}

spec fn all_in_units(taps: [F64]) -> [Int] {
  range_list(0, taps.size).map(at => in_units(taps[at]))
}

spec fn part_at(spike: [Int], cell: Int) -> Int {
  if 0 <= cell < spike.size { spike[cell] } else { 0 }
}

// Adds up what the first `count` shares bring to one cell of a spike.
spec fn arriving(spike: [Int], shares: [Int], cell: Int, count: Int) -> Int {
  require 0 <= count <= shares.size
  decreases count

  if count == 0 { return 0 }
  arriving(spike, shares, cell, count - 1) + shares[count - 1] * part_at(spike, cell - (count - 1))
}

spec fn spread_out(spike: [Int], shares: [Int]) -> [Int] {
  range_list(0, spike.size + shares.size - 1)
    .map(cell => arriving(spike, shares, cell, shares.size) / one)
}

spec fn spike_after(taps: [F64], steps: Int) -> [Int] {
  decreases steps

  if steps <= 0 { [one] } else { spread_out(spike_after(taps, steps - 1), all_in_units(taps)) }
}

spec fn total_size(spike: [Int]) -> Int { spike.sum(part => part.abs()) }

// For `steps` steps, the spike stays within the horizon and its total size within `most`.
spec fn is_swell(taps: [F64], steps: Int, most: Int) -> Bool {
  steps <= horizon and most <= largest_swell and every step in 0..steps + 1 {
    spike_after(taps, step).size <= horizon + 1 and total_size(spike_after(taps, step)) <= most
  }
}

proof fn spike_size(taps: [F64], steps: Int) {
  require taps.size > 0, steps >= 0
  claim spike_after(taps, steps).size == 1 + steps * (taps.size - 1)
  decreases steps

  if steps > 0 { spike_size(taps, steps - 1) }
}

proof fn one_more_swell(taps: [F64], steps: Int, before: Int, most: Int) {
  require 1 <= taps.size <= 5, 0 <= steps < horizon / max(taps.size - 1, 1)
  require is_swell(taps, steps, before), before <= most <= largest_swell
  require total_size(spike_after(taps, steps + 1)) <= most
  claim is_swell(taps, steps + 1, most)

  spike_size(taps, steps + 1)
  prove (steps + 1) * (taps.size - 1) <= horizon and steps < horizon
}

// Adds up the first `count` parts of a spike, times the values that start at `first`.
spec fn weighed(spike: [Int], values: [F64], first: Int, count: Int) -> Int {
  decreases count

  if count <= 0 { return 0 }
  weighed(spike, values, first, count - 1)
    + part_at(spike, count - 1) * in_units(around(values, first + count - 1))
}

// A slide's sum in whole numbers, with no rounding.
spec fn exact_sum(values: [F64], shares: [Int], cell: Int, count: Int) -> Int {
  require 0 <= count <= shares.size
  decreases count

  if count == 0 { return 0 }
  exact_sum(values, shares, cell, count - 1)
    + shares[count - 1] * in_units(around(values, cell + count - 1))
}

// The weighed sum with an exact step on the ring, by its first `taps` shares.
spec fn step_on_ring(
  spike: [Int],
  shares: [Int],
  taps: Int,
  values: [F64],
  first: Int,
  count: Int,
) -> Int {
  require 0 <= taps <= shares.size
  decreases count

  if count <= 0 { return 0 }
  step_on_ring(spike, shares, taps, values, first, count - 1)
    + part_at(spike, count - 1) * exact_sum(values, shares, first + count - 1, taps)
}

// The same, with the step on the spike.
spec fn step_on_spike(
  spike: [Int],
  shares: [Int],
  taps: Int,
  values: [F64],
  first: Int,
  count: Int,
) -> Int {
  require 0 <= taps <= shares.size
  decreases count

  if count <= 0 { return 0 }
  step_on_spike(spike, shares, taps, values, first, count - 1)
    + arriving(spike, shares, count - 1, taps) * in_units(around(values, first + count - 1))
}

proof fn one_more_tap(
  spike: [Int],
  shares: [Int],
  tap: Int,
  values: [F64],
  first: Int,
  count: Int,
) {
  require 0 <= tap < shares.size
  claim step_on_ring(spike, shares, tap + 1, values, first, count)
    == step_on_ring(spike, shares, tap, values, first, count)
      + shares[tap] * weighed(spike, values, first + tap, count)
  claim step_on_spike(spike, shares, tap + 1, values, first, count)
    == step_on_spike(spike, shares, tap, values, first, count)
      + shares[tap] * weighed(spike, values, first + tap, count - tap)
  decreases count

  if count > 0 { one_more_tap(spike, shares, tap, values, first, count - 1) }
}

proof fn nothing_past_the_end(spike: [Int], values: [F64], first: Int, count: Int) {
  require count >= spike.size
  claim weighed(spike, values, first, count) == weighed(spike, values, first, spike.size)
  decreases count

  if count > spike.size { nothing_past_the_end(spike, values, first, count - 1) }
}

proof fn no_taps(spike: [Int], shares: [Int], values: [F64], first: Int, count: Int) {
  claim step_on_ring(spike, shares, 0, values, first, count) == 0
  claim step_on_spike(spike, shares, 0, values, first, count) == 0
  decreases count

  if count > 0 { no_taps(spike, shares, values, first, count - 1) }
}

// Without rounding, it's the same whichever takes the step.
proof fn either_can_step(spike: [Int], shares: [Int], taps: Int, values: [F64], first: Int) {
  require 0 <= taps <= shares.size

  spec count = spike.size + shares.size - 1
  claim step_on_ring(spike, shares, taps, values, first, spike.size)
    == step_on_spike(spike, shares, taps, values, first, count)

  decreases taps

  if taps == 0 {
    no_taps(spike, shares, values, first, count)
  } else {
    either_can_step(spike, shares, taps - 1, values, first)
    one_more_tap(spike, shares, taps - 1, values, first, spike.size)
    one_more_tap(spike, shares, taps - 1, values, first, count)
    nothing_past_the_end(spike, values, first + taps - 1, count - (taps - 1))
  }
}

// In units, the most that rounding can add to a slide's sum for each tap, and in all.
const tap_error = 36
const slide_error = 5 * tap_error + 2

proof fn rounding_a_tap(sum: F64, tap: F64, value: F64) {
  require sum.abs() <= 200.0, tap.abs() <= largest_tap, value.abs() <= 10.0

  spec error = (in_units(sum + tap * value) - in_units(sum)) * one - in_units(tap) * in_units(value)
  claim -tap_error * one <= error <= tap_error * one

  rounding_a_product(tap, value)
  rounding_an_addition(sum, tap * value)
}

proof fn rounding_a_product(tap: F64, value: F64) {
  require tap.abs() <= largest_tap, value.abs() <= 10.0

  spec error = in_units(tap * value) * one - in_units(tap) * in_units(value)
  claim (tap * value).abs() <= 21.0 and -30 * one <= error <= 30 * one

  prove (tap * value).abs() <= 21.0
  unfold in_units(tap * value)
  unfold in_units(tap)
  unfold in_units(value)
}

proof fn rounding_an_addition(a: F64, b: F64) {
  require a.abs() <= 200.0, b.abs() <= 21.0
  claim -6 <= in_units(a + b) - in_units(a) - in_units(b) <= 6

  prove (a + b).abs() <= 1000.0

  unfold in_units(a + b)
  unfold in_units(a)
  unfold in_units(b)
}

proof fn rounding_a_sum(values: [F64], taps: [F64], cell: Int, count: Int) {
  require is_bounded(values), is_modest(taps), 0 <= count <= taps.size

  spec sum = partial_sum(values, taps, cell, count)
  spec error = in_units(sum) * one - exact_sum(values, all_in_units(taps), cell, count)
  claim sum.abs() <= 21.0 * F64(count)
  claim -count * tap_error * one <= error <= count * tap_error * one

  decreases count

  if count > 0 {
    rounding_a_sum(values, taps, cell, count - 1)

    // Each tap adds at most 21, so the sum stays small enough for its rounding to be bounded.
    growing_by_a_tap(
      partial_sum(values, taps, cell, count - 1),
      taps[count - 1],
      around(values, cell + count - 1),
      count,
    )
    rounding_a_tap(
      partial_sum(values, taps, cell, count - 1),
      taps[count - 1],
      around(values, cell + count - 1),
    )
  }
}

proof fn growing_by_a_tap(sum: F64, tap: F64, value: F64, count: Int) {
  require 1 <= count <= 5,
    sum.abs() <= 21.0 * F64(count - 1),
    tap.abs() <= largest_tap,
    value.abs() <= 10.0
  claim sum.abs() <= 200.0 and (sum + tap * value).abs() <= 21.0 * F64(count)
}

proof fn rounding_by_settling(sum: F64) { claim -2 <= in_units(settled(sum)) - in_units(sum) <= 2 }

proof fn rounding_a_slide(values: [F64], taps: [F64], cell: Int) {
  require values.size > 0, is_bounded(values), is_modest(taps)

  spec value = around(slid(values, taps), cell)
  spec error = in_units(value) * one - exact_sum(values, all_in_units(taps), cell, taps.size)
  claim value.abs() <= 1000.0
  claim -slide_error * one <= error <= slide_error * one

  sliding.one_slide(values, taps, cell)
  rounding_a_sum(values, taps, cell, taps.size)
  rounding_by_settling(partial_sum(values, taps, cell, taps.size))
}

proof fn product_within(a: Int, b: Int, most: Int) {
  require -most <= b <= most
  claim -a.abs() * most <= a * b <= a.abs() * most
}

proof fn rounding_on_ring(spike: [Int], taps: [F64], values: [F64], first: Int, count: Int) {
  require values.size > 0, is_bounded(values), is_modest(taps), 0 <= count <= spike.size

  spec error = weighed(spike, slid(values, taps), first, count) * one
    - step_on_ring(spike, all_in_units(taps), taps.size, values, first, count)
  spec most = total_size(spike[..count]) * slide_error * one
  claim -most <= error <= most

  decreases count

  if count > 0 {
    spec cell = first + count - 1
    rounding_on_ring(spike, taps, values, first, count - 1)
    rounding_a_slide(values, taps, cell)
    product_within(
      spike[count - 1],
      in_units(around(slid(values, taps), cell)) * one
        - exact_sum(values, all_in_units(taps), cell, taps.size),
      slide_error * one,
    )
  }
}

proof fn units_within(value: F64, peak: F64) {
  require value.abs() <= peak <= 10.0
  claim -in_units(peak) - slack <= in_units(value) <= in_units(peak) + slack
  claim -11 * one <= in_units(value) <= 11 * one
}

proof fn rounding_on_spike(spike: [Int], shares: [Int], values: [F64], first: Int, count: Int) {
  require is_bounded(values), 0 <= count <= spike.size + shares.size - 1

  spec error = weighed(spread_out(spike, shares), values, first, count) * one
    - step_on_spike(spike, shares, shares.size, values, first, count)
  claim -count * 11 * one * one <= error <= count * 11 * one * one

  decreases count

  if count > 0 {
    spec value = around(values, first + count - 1)
    spec sum = arriving(spike, shares, count - 1, shares.size)
    rounding_on_spike(spike, shares, values, first, count - 1)
    product_within(sum / one * one - sum, in_units(value), 11 * one)
  }
}

// The most that moving one step from the ring to the spike can change the weighed sum.
const step_error = largest_swell * slide_error + (horizon + 1) * 11 * one

proof fn moving_one_step(spike: [Int], taps: [F64], values: [F64], first: Int) {
  require values.size > 0, is_bounded(values), is_modest(taps), total_size(spike) <= largest_swell

  spec next = spread_out(spike, all_in_units(taps))

  require next.size <= horizon + 1

  spec error =
    weighed(spike, slid(values, taps), first, spike.size) - weighed(next, values, first, next.size)
  claim -step_error <= error <= step_error

  rounding_on_ring(spike, taps, values, first, spike.size)
  either_can_step(spike, all_in_units(taps), taps.size, values, first)
  rounding_on_spike(spike, all_in_units(taps), values, first, next.size)
}

proof fn moving_steps(taps: [F64], start: [F64], steps: Int, most: Int, cell: Int, moved: Int) {
  require start.size > 0, is_modest(taps), 0 <= moved <= steps
  require stays_bounded(start, taps, steps - 1), is_swell(taps, steps, most)

  spec spike = spike_after(taps, moved)
  spec error = in_units(around(after_slides(start, taps, steps), cell)) * one
    - weighed(spike, after_slides(start, taps, steps - moved), cell, spike.size)
  claim -moved * step_error <= error <= moved * step_error

  decreases moved

  if moved > 0 {
    moving_steps(taps, start, steps, most, cell, moved - 1)
    prove spike.size <= horizon + 1
    moving_one_step(
      spike_after(taps, moved - 1),
      taps,
      after_slides(start, taps, steps - moved),
      cell,
    )
  }
}

proof fn weighed_within(spike: [Int], values: [F64], peak: F64, first: Int, count: Int) {
  require values.size > 0, is_within(values, peak), peak <= 10.0, 0 <= count <= spike.size

  spec most = total_size(spike[..count]) * (in_units(peak) + slack)
  claim -most <= weighed(spike, values, first, count) <= most

  decreases count

  if count > 0 {
    spec value = around(values, first + count - 1)
    weighed_within(spike, values, peak, first, count - 1)
    units_within(value, peak)
  }
}

proof fn back_from_units(value: F64) {
  require value.abs() <= 1000.0, in_units(value).abs() <= 10 * one - slack
  claim value.abs() <= 10.0
}

proof fn cell_is_bounded(taps: [F64], start: [F64], peak: F64, steps: Int, most: Int, cell: Int) {
  require start.size > 0, is_modest(taps), steps > 0, is_within(start, peak), 0.0 <= peak <= 10.0
  require stays_bounded(start, taps, steps - 1), is_swell(taps, steps, most)
  require most * (in_units(peak) + slack) <= highest * one
  claim around(after_slides(start, taps, steps), cell).abs() <= 10.0

  spec spike = spike_after(taps, steps)
  moving_steps(taps, start, steps, most, cell, steps)
  weighed_within(spike, start, peak, cell, spike.size)
  units_within(0.0, peak)
  rounding_a_slide(after_slides(start, taps, steps - 1), taps, cell)
  back_from_units(around(after_slides(start, taps, steps), cell))
}

proof fn bounded_so_far(taps: [F64], start: [F64], peak: F64, allowed: Int, most: Int, steps: Int) {
  require start.size > 0, is_modest(taps), is_within(start, peak), 0.0 <= peak <= 10.0
  require 0 <= steps <= allowed, is_swell(taps, allowed, most)
  require most * (in_units(peak) + slack) <= highest * one
  claim stays_bounded(start, taps, steps)
  decreases steps

  if steps > 0 {
    bounded_so_far(taps, start, peak, allowed, most, steps - 1)
    spec after = after_slides(start, taps, steps)
    prove every cell in 0..start.size { after[cell].abs() <= 10.0 } by {
      cell_is_bounded(taps, start, peak, steps, most, cell)
    }
  }
}
